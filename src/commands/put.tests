// Runs put without --mirror.
import server/scenarios { CommandResult, read_file, run_command, write_file }
import /src/main {
  changed, create_site, expect_site_intact, photo_text, refusal, with_files, with_site,
}
import /src/model

test "a full volume has a folder removed, and pages added and replaced" with scenarios {
  with_files(
    [
      ("site/img/b.svg", "<rect/>\n"),
      ("site/img2.txt", "not in img\n"),
      ("jan.html", "<p>January hours</p>\n"),
      ("new/index.html", "<p>We have moved.</p>\n"),
      ("new/about.html", ""),
    ],
    () => {
      write_file("site/index.html", "<p>Fresh bread daily.</p>\n".repeat(24))
      write_file("site/img/a.svg", "<circle/>\n".repeat(60))
      write_file("long/index.html", "x".repeat(512) + "\n")
      expect run_command("create disk.img --size 12K --cluster-size 512 --from site")
        == CommandResult {}
      expect run_command("remove disk.img img")
        == changed("0 added, 0 replaced, 2 removed", "3 clusters")
      expect run_command("put disk.img jan.html --as news/2027/jan.html")
        == changed("1 added, 0 replaced, 0 removed", "2 clusters")
      expect run_command("put disk.img long")
        == refusal("the volume lacks 1 cluster for this, so first run grow with --size 13312")
      expect run_command("put disk.img new")
        == changed("1 added, 1 replaced, 0 removed", "3 clusters")
      expect run_command("put disk.img jan.html --as news")
        == refusal("\"news\" is a folder in the volume, so a file can't be put there")
      expect run_command("remove disk.img news/../index.html")
        is CommandResult { exit_code: 2, stdout: "", .. }
      expect run_command("list disk.img") == CommandResult { stdout: changed_listing }
    },
  )
}

const changed_listing = """
  7 clusters of 512 bytes, with 8-bit entries
            11  img2.txt
            22  index.html
        folder  news
        folder  news/2027
            21  news/2027/jan.html
             0  about.html
  4 clusters in use

  """

test "a part of --as can have 255 bytes and no more, but remove takes any" with scenarios {
  with_site(() => {
    write_file("disk", model.Recipe { clusters: 40, file_sizes: [], folders: [256] }.image())
    long = "d".repeat(256)
    for name in [long, "{long}/a", "a/{long}", "é".repeat(128)] {
      expect run_command("put disk site/empty --as {name}")
        is CommandResult { exit_code: 2, stdout: "", .. }
    }

    expect run_command("put disk site/empty --as {long[1..]}/{long[1..]}").exit_code == 0
    expect run_command("remove disk {long}")
      == changed("0 added, 0 replaced, 0 removed", "38 clusters")
  })
}

test "whatever fails, a put is whole or not made, and the next command finishes it" with scenarios {
  with_site(() => {
    _ = run_command(create_site)
    write_file("new/img/bun.svg", "<svg/>")
    write_file("new/menu.html", photo_text())
    var exit_code = 1
    simulate(() => { exit_code = run_command("put disk new").exit_code })

    expect run_command("remove disk absent") == refusal("\"absent\" isn't in the volume")
    listed = run_command("list disk")
    if exit_code != 0 and not listed.stdout.contains("menu.html") {
      expect_site_intact()
      return
    }

    expect listed.stdout.ends_with("3889  menu.html\n11 clusters in use\n")
    expect run_command("extract disk out") == CommandResult {}
    expect read_file("out/img/bun.svg") == "<svg/>" and read_file("out/menu.html") == photo_text()
    expect read_file("out/index.html") == "<h1>Bakery</h1>"
  })
}
