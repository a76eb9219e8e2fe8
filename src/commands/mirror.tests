// Runs put with --mirror.
import io
import server/scenarios { CommandResult, main_host, read_file, run_command, write_file }
import /src/main {
  changed, create_site, expect_site_intact, photo_text, refusal, with_files, with_site,
}

test "a folder is mirrored, and then the whole site" with scenarios {
  with_files(
    [
      ("site/news/jan.html", "<p>January hours</p>\n"),
      ("site/news/old/dec.html", "<p>December hours</p>\n"),
      ("site/news/old/nov.html", "<p>November hours</p>\n"),
      ("site/news2.txt", "not in news\n"),
      ("latest/jan.html", "<p>January hours, changed</p>\n"),
      ("latest/feb.html", "<p>February hours</p>\n"),
      ("swap/img", "a file\n"),
      ("next/about.html", ""),
      ("next/index.html", "<p>We have moved.</p>\n"),
      ("next/news/feb.html", "<p>February hours</p>\n"),
    ],
    () => {
      write_file("site/index.html", "<p>Fresh bread daily.</p>\n".repeat(24))
      write_file("site/img/a.svg", "<circle/>\n".repeat(60))
      expect run_command("create disk.img --size 32K --cluster-size 512 --from site")
        == CommandResult {}
      expect run_command("put disk.img latest --as news --mirror")
        == changed("1 added, 1 replaced, 2 removed", "39 clusters")
      expect run_command("put disk.img latest/feb.html --mirror")
        == refusal("the source is a file, and only a folder can be mirrored")
      expect run_command("put disk.img swap --mirror")
        == refusal("\"img\" is a folder in the volume, so a file can't be put there")
      expect run_command("put disk.img latest/feb.html --as news/{"x".repeat(256)}")
        is CommandResult { exit_code: 2, stdout: "", .. }
      expect run_command("list disk.img") == CommandResult { stdout: news_mirrored }
      expect run_command("put disk.img next --mirror")
        == changed("1 added, 2 replaced, 3 removed", "44 clusters")
      expect run_command("list disk.img") == CommandResult { stdout: site_mirrored }
    },
  )
}

const news_mirrored = """
  47 clusters of 512 bytes, with 8-bit entries
        folder  img
           600  img/a.svg
           624  index.html
        folder  news
            30  news/jan.html
            12  news2.txt
            22  news/feb.html
  8 clusters in use

  """

const site_mirrored = """
  47 clusters of 512 bytes, with 8-bit entries
            22  index.html
        folder  news
            22  news/feb.html
             0  about.html
  3 clusters in use

  """

test "a mirror needs room only for what's new or changed, whether or not it removes anything"
    with scenarios {
  with_files([], () => {
    write_file("site/old.html", "<p>Closed</p>\n")
    for folder in ["site", "pruned"] {
      write_file("{folder}/index.html", "<p>Open daily</p>\n".repeat(34))
    }

    for folder in ["edited", "redrawn"] {
      write_file("{folder}/about.html", "<p>Since 1987</p>\n".repeat(60))
      write_file("{folder}/index.html", "<p>Open till 6</p>\n".repeat(58))
    }

    for folder in ["site", "pruned", "edited"] {
      write_file("{folder}/img/logo.svg", "<circle/>\n".repeat(300))
    }

    write_file("redrawn/img/logo.svg", "<circle/>\n".repeat(299) + "<square/>\n")
    expect run_command("create disk.img --size 16K --cluster-size 512 --from site")
      == CommandResult {}
    expect run_command("put disk.img pruned --mirror")
      == changed("0 added, 2 replaced, 1 removed", "6 clusters")
    expect run_command("put disk.img edited --mirror")
      == changed("1 added, 2 replaced, 0 removed", "2 clusters")
    expect run_command("put disk.img redrawn --mirror")
      == refusal("the volume lacks 4 clusters for this, so first run grow with --size 18944")
    expect run_command("create empty.img --size 12K --cluster-size 512") == CommandResult {}
    expect run_command("extract empty.img failed/assets") == CommandResult {}
    expect run_command("put disk.img failed --mirror")
      == refusal("the source has no file in it, so it isn't mirrored")
    expect run_command("list disk.img") == CommandResult { stdout: edited_listing }
  })
}

const edited_listing = """
  15 clusters of 512 bytes, with 8-bit entries
        folder  img
          3000  img/logo.svg
          1102  index.html
          1080  about.html
  13 clusters in use

  """

test "a failed build that left only an empty folder doesn't empty the site" with scenarios {
  with_site(() => {
    _ = run_command(create_site)
    main_host().run_function(() => io.make_folders("failed/assets"))
    expect run_command("put disk failed --mirror{each("", " --as img")}")
      == refusal("the source has no file in it, so it isn't mirrored")
    expect_site_intact()
  })
}

test "whatever fails, a mirror is whole or not made, and is finished without its source"
    with scenarios {
  with_site(() => {
    _ = run_command(create_site)
    write_file("new/index.html", "<h1>Bakery</h1>")
    write_file("new/menu.html", photo_text())
    var exit_code = 1
    simulate(() => { exit_code = run_command("put disk new --mirror").exit_code })

    write_file("new/menu.html", "")
    expect run_command("remove disk absent") == refusal("\"absent\" isn't in the volume")
    listed = run_command("list disk")
    if exit_code != 0 and not listed.stdout.contains("menu.html") {
      expect_site_intact()
      return
    }

    expect listed.stdout.ends_with(
      "entries\n          15  index.html\n        3889  menu.html\n10 clusters in use\n"
    )
    expect run_command("extract disk out") == CommandResult {}
    expect read_file("out/index.html") == "<h1>Bakery</h1>"
    expect read_file("out/menu.html") == photo_text()
  })
}
