// Runs create, and list on what it makes.
import server/scenarios { CommandResult, read_file, run_command }
import /src/main { create_site, expect_site_intact, refusal, site_listing, with_site }

test "an empty volume is created and described" with scenarios {
  with_site(() => {
    expect run_command("create disk --size 1M") == CommandResult {}
    expect run_command("list disk") == CommandResult {
      stdout: "253 clusters of 4096 bytes, with 8-bit entries\n0 clusters in use\n",
    }
  })
}

test "a folder is copied in, listed and copied out" with scenarios {
  with_site(() => {
    expect run_command(create_site) == CommandResult {}
    expect run_command("list disk")
      == CommandResult { stdout: "111 clusters of 512 bytes, with 8-bit entries\n{site_listing}" }
    expect_site_intact()
  })
}

test "create needs the files to fit, and may fill every cluster" with scenarios {
  with_site(() => {
    expect run_command("create disk --size 20K --from site")
      == refusal("the files don't fit in a volume of that size")
    expect run_command("create disk --size 24K --from site") == CommandResult {}
  })
}

test "create replaces nothing, and needs room for a cluster" with scenarios {
  with_site(() => {
    expect run_command("create site/index.html --size 1M").exit_code == 1
    expect read_file("site/index.html") == "<h1>Bakery</h1>"
    expect run_command("create disk --size 15K")
      == refusal("that size has no room for a header, a table and a cluster")
  })
}
