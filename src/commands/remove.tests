// Runs remove.
import server/scenarios { run_command }
import /src/main { changed, create_site, expect_site_intact, refusal, with_site }

test "remove counts files but not folders, and refuses a name that isn't there" with scenarios {
  with_site(() => {
    _ = run_command("create disk --size 1M --cluster-size 512 --from site")
    expect run_command("remove disk img")
      == changed("0 added, 0 replaced, 1 removed", "2,024 clusters")
    expect run_command("remove disk img") == refusal("\"img\" isn't in the volume")
    expect run_command("list disk").stdout
      .ends_with("empty\n          15  index.html\n2 clusters in use\n")
  })
}

test "whatever fails, a remove is whole or not made, and grow finishes it" with scenarios {
  with_site(() => {
    _ = run_command(create_site)
    var exit_code = 1
    simulate(() => { exit_code = run_command("remove disk img").exit_code })

    expect run_command("grow disk --size 1M").exit_code == 0
    scenarios.power_loss()
    if exit_code != 0 and run_command("list disk").stdout.contains("img") {
      expect_site_intact()
    } else {
      expect run_command("list disk").stdout
        .ends_with("empty\n          15  index.html\n2 clusters in use\n")
    }
  })
}
