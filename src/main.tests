// These tests run the real main on a simulated machine. Those here span several commands, and each
// command's own are in commands/, where they use the helpers below.
import crc
import server/scenarios {
  CommandResult, check_concurrent, main_host, read_file, read_file_bytes, run_command, write_file,
}
import ./model { LinkIndex, LinkTarget }

pub const create_site = "create disk --size 64K --cluster-size 512 --from site"

pub const site_listing = """
             0  empty
        folder  img
          3889  img/bun.svg
            15  index.html
  10 clusters in use

  """

// No two of its clusters are alike.
pub fn photo_text() -> Text { List.filled_by(1000, n => "{n}").join(" ") }

pub fn with_files(files: [(Str, Str)], scene: fn()) {
  scenarios.run(
    main,
    autostart: false,
    files: files.map(((name, text)) => (name, text.bytes)),
    scene,
  )
}

// The machine has a small website in the folder `site`, and no image yet.
pub fn with_site(scene: fn()) {
  photo = photo_text()
  with_files(
    [("site/index.html", "<h1>Bakery</h1>"), ("site/img/bun.svg", photo), ("site/empty", "")],
    scene,
  )
}

pub fn expect_site_intact() {
  expect run_command("list disk").stdout.ends_with("entries\n{site_listing}")
  expect run_command("extract disk out") == CommandResult {}
  expect read_file("out/index.html") == "<h1>Bakery</h1>"
  expect read_file("out/img/bun.svg") == photo_text()
  expect read_file("out/empty") == ""
}

pub fn refusal(message: Str) -> CommandResult {
  CommandResult { exit_code: 1, stderr: "volgrow: {message}\n" }
}

test "an image that has lost its end is refused, and not padded with zeros" with scenarios {
  with_site(() => {
    _ = run_command(create_site)
    bytes = read_file_bytes("disk") else panic("the volume was created")
    write_file("disk", bytes[..10_000])
    for command in ["grow disk --size 1M", "extract disk out"] {
      expect run_command(command) == refusal("the image is shorter than its volume")
    }

    expect read_file_bytes("disk") == bytes[..10_000]
  })
}

test "each command that reads a volume fails if list finds it damaged" (
  stray: (LinkIndex, LinkTarget),
) with scenarios {
  with_site(() => {
    write_file("disk", model.with_stray_links([stray]))
    write_file("small/empty", "")
    listed = run_command("list disk")
    command = each(
      "extract disk out",
      "preview disk --size 1M",
      "grow disk --size 1M",
      "remove disk 0",
      "put disk site/empty",
      "put disk small --mirror",
    )

    var result = run_command(command)
    if command.starts_with("extract") {
      for (name, contents) in model.follow_chains(model.with_stray_links([stray])) {
        if contents is none { result.stderr = result.stderr.trim_prefix(broken_note(name)) }
      }
    }

    expect (result.exit_code, result.stderr) == (listed.exit_code, listed.stderr)
  })
}

test "a damaged volume is listed as far as it can be, and then refused" with scenarios {
  with_site(() => {
    _ = run_command(create_site)
    listing = run_command("list disk").stdout
    var bytes = read_file_bytes("disk") else panic("the volume was created")
    record = (bytes.find_bytes("index.html") else panic("it's in the catalog")) - 16
    (at, missing, message) = each(
      (record + 4, "          15  index.html\n", "the catalog has a damaged record"),
      (8192 + 50, "", "some clusters are in use, but belong to no file"),
    )

    bytes[at] = 2
    write_file("disk", bytes)
    stdout = listing.trim_suffix("{missing}10 clusters in use\n")
    expect run_command("list disk") == CommandResult { ..refusal(message), stdout }
  })
}

test "a volume can't be read while an update is unfinished" with scenarios {
  with_site(() => {
    _ = run_command(create_site)
    var bytes = read_file_bytes("disk") else panic("the volume was created")
    bytes[36] = 3
    bytes.store_le32(508, crc.crc32(0, bytes[..508]))
    write_file("disk", bytes)
    expect run_command(each("list disk", "extract disk out", "preview disk --size 1M"))
      == refusal("a change was interrupted, so run put, remove or grow to finish it")
  })
}

table Concurrent | arguments: Str {
  grow           | "grow disk --size 200K"
  grow_more      | "grow disk --size 400K"
  list           | "list disk"
  remove         | "remove disk img"
  remove_inside  | "remove disk img/bun.svg"
  put            | "put disk site/index.html --as img/new.html"
  put_folder     | "put disk site"
  mirror         | "put disk site/img --mirror"
}

test "two commands at once act as if one ran after the other" (
  first: Concurrent,
  second: Concurrent,
) with scenarios {
  with_site(() => {
    _ = run_command(create_site)
    check_concurrent(first.arguments, second.arguments)
  })
}

test "what isn't a volume is refused" with scenarios {
  with_site(() => {
    expect run_command("list disk") == refusal("\"disk\": no such file or folder")
    expect run_command("list site/index.html")
      == refusal("this isn't a volume, or both copies of its header are damaged")
  })
}

test "wrong arguments exit with 2" with scenarios {
  with_site(() => {
    for options in ["", "--size big", "--size=-1", "--size 99P", "--size 1M --cluster-size 1000"] {
      expect run_command("create disk {options}").exit_code == 2
    }

    expect run_command("--help").stdout.contains("usage")
  })
}

fn changed(files: Str, free: Str) -> CommandResult {
  CommandResult { stdout: "files:     {files}\nfree:      {free}\n" }
}

test "remove counts files but not folders, and refuses a name that isn't there" with scenarios {
  with_site(() => {
    _ = run_command("create disk --size 1M --cluster-size 512 --from site")
    expect run_command("remove disk img")
      == changed("0 added, 0 replaced, 1 removed", "2,024 clusters")
    expect run_command("remove disk img") == refusal("\"img\" isn't in the volume")
    expect run_command("list disk").stdout
      .ends_with("empty\n          15  index.html\n2 clusters in use\n")
  })
}

test "a name with an empty, . or .. part is a wrong argument" with scenarios {
  with_site(() => {
    _ = run_command(create_site)
    for name in [
      "''", "/img", "img/", "img//bun.svg", ".", "./img", "img/.", "..", "img/../empty",
    ] {
      expect run_command("remove disk {name}").exit_code == 2
      expect run_command("put disk site --as {name}").exit_code == 2
    }

    expect_site_intact()
  })
}

test "a part of --as can have 255 bytes and no more, but remove takes any" with scenarios {
  with_site(() => {
    write_file("disk", model.Recipe { clusters: 40, file_sizes: [], folders: [256] }.image())
    long = "d".repeat(256)
    for name in [long, "{long}/a", "a/{long}", "é".repeat(128)] {
      expect run_command("put disk site/empty --as {name}")
        is CommandResult { exit_code: 2, stdout: "", .. }
    }

    expect run_command("put disk site/empty --as {long[1..]}/{long[1..]}").exit_code == 0
    expect run_command("remove disk {long}")
      == changed("0 added, 0 replaced, 0 removed", "38 clusters")
  })
}

test "whatever fails, a remove is whole or not made, and grow finishes it" with scenarios {
  with_site(() => {
    _ = run_command(create_site)
    var exit_code = 1
    simulate(() => { exit_code = run_command("remove disk img").exit_code })

    expect run_command("grow disk --size 1M").exit_code == 0
    scenarios.power_loss()
    if exit_code != 0 and run_command("list disk").stdout.contains("img") {
      expect_site_intact()
    } else {
      expect run_command("list disk").stdout
        .ends_with("empty\n          15  index.html\n2 clusters in use\n")
    }
  })
}

test "a full volume has a folder removed, and pages added and replaced" with scenarios {
  scenarios.run(
    main,
    autostart: false,
    files: [
      ("site/img/b.svg", "<rect/>\n"),
      ("site/img2.txt", "not in img\n"),
      ("jan.html", "<p>January hours</p>\n"),
      ("new/index.html", "<p>We have moved.</p>\n"),
      ("new/about.html", ""),
    ],
    () => {
      write_file("site/index.html", "<p>Fresh bread daily.</p>\n".repeat(24))
      write_file("site/img/a.svg", "<circle/>\n".repeat(60))
      write_file("long/index.html", "x".repeat(512) + "\n")
      expect run_command("create disk.img --size 12K --cluster-size 512 --from site")
        == CommandResult {}
      expect run_command("remove disk.img img")
        == changed("0 added, 0 replaced, 2 removed", "3 clusters")
      expect run_command("put disk.img jan.html --as news/2027/jan.html")
        == changed("1 added, 0 replaced, 0 removed", "2 clusters")
      expect run_command("put disk.img long")
        == refusal("the volume lacks 1 cluster for this, so first run grow with --size 13312")
      expect run_command("put disk.img new")
        == changed("1 added, 1 replaced, 0 removed", "3 clusters")
      expect run_command("put disk.img jan.html --as news")
        == refusal("\"news\" is a folder in the volume, so a file can't be put there")
      expect run_command("remove disk.img news/../index.html")
        is CommandResult { exit_code: 2, stdout: "", .. }
      expect run_command("list disk.img") == CommandResult { stdout: changed_listing }
    },
  )
}

const changed_listing = """
  7 clusters of 512 bytes, with 8-bit entries
            11  img2.txt
            22  index.html
        folder  news
        folder  news/2027
            21  news/2027/jan.html
             0  about.html
  4 clusters in use

  """

test "whatever fails, a put is whole or not made, and the next command finishes it" with scenarios {
  with_site(() => {
    _ = run_command(create_site)
    write_file("new/img/bun.svg", "<svg/>")
    write_file("new/menu.html", photo_text())
    var exit_code = 1
    simulate(() => { exit_code = run_command("put disk new").exit_code })

    expect run_command("remove disk absent") == refusal("\"absent\" isn't in the volume")
    listed = run_command("list disk")
    if exit_code != 0 and not listed.stdout.contains("menu.html") {
      expect_site_intact()
      return
    }

    expect listed.stdout.ends_with("3889  menu.html\n11 clusters in use\n")
    expect run_command("extract disk out") == CommandResult {}
    expect read_file("out/img/bun.svg") == "<svg/>" and read_file("out/menu.html") == photo_text()
    expect read_file("out/index.html") == "<h1>Bakery</h1>"
  })
}

test "a folder is mirrored, and then the whole site" with scenarios {
  scenarios.run(
    main,
    autostart: false,
    files: [
      ("site/news/jan.html", "<p>January hours</p>\n"),
      ("site/news/old/dec.html", "<p>December hours</p>\n"),
      ("site/news/old/nov.html", "<p>November hours</p>\n"),
      ("site/news2.txt", "not in news\n"),
      ("latest/jan.html", "<p>January hours, changed</p>\n"),
      ("latest/feb.html", "<p>February hours</p>\n"),
      ("swap/img", "a file\n"),
      ("next/about.html", ""),
      ("next/index.html", "<p>We have moved.</p>\n"),
      ("next/news/feb.html", "<p>February hours</p>\n"),
    ],
    () => {
      write_file("site/index.html", "<p>Fresh bread daily.</p>\n".repeat(24))
      write_file("site/img/a.svg", "<circle/>\n".repeat(60))
      expect run_command("create disk.img --size 32K --cluster-size 512 --from site")
        == CommandResult {}
      expect run_command("put disk.img latest --as news --mirror")
        == changed("1 added, 1 replaced, 2 removed", "39 clusters")
      expect run_command("put disk.img latest/feb.html --mirror")
        == refusal("the source is a file, and only a folder can be mirrored")
      expect run_command("put disk.img swap --mirror")
        == refusal("\"img\" is a folder in the volume, so a file can't be put there")
      expect run_command("put disk.img latest/feb.html --as news/{"x".repeat(256)}")
        is CommandResult { exit_code: 2, stdout: "", .. }
      expect run_command("list disk.img") == CommandResult { stdout: news_mirrored }
      expect run_command("put disk.img next --mirror")
        == changed("1 added, 2 replaced, 3 removed", "44 clusters")
      expect run_command("list disk.img") == CommandResult { stdout: site_mirrored }
    },
  )
}

const news_mirrored = """
  47 clusters of 512 bytes, with 8-bit entries
        folder  img
           600  img/a.svg
           624  index.html
        folder  news
            30  news/jan.html
            12  news2.txt
            22  news/feb.html
  8 clusters in use

  """

const site_mirrored = """
  47 clusters of 512 bytes, with 8-bit entries
            22  index.html
        folder  news
            22  news/feb.html
             0  about.html
  3 clusters in use

  """

test "whatever fails, a mirror is whole or not made, and is finished without its source"
    with scenarios {
  with_site(() => {
    _ = run_command(create_site)
    write_file("new/index.html", "<h1>Bakery</h1>")
    write_file("new/menu.html", photo_text())
    var exit_code = 1
    simulate(() => { exit_code = run_command("put disk new --mirror").exit_code })

    write_file("new/menu.html", "")
    expect run_command("remove disk absent") == refusal("\"absent\" isn't in the volume")
    listed = run_command("list disk")
    if exit_code != 0 and not listed.stdout.contains("menu.html") {
      expect_site_intact()
      return
    }

    expect listed.stdout.ends_with(
      "entries\n          15  index.html\n        3889  menu.html\n10 clusters in use\n"
    )
    expect run_command("extract disk out") == CommandResult {}
    expect read_file("out/index.html") == "<h1>Bakery</h1>"
    expect read_file("out/menu.html") == photo_text()
  })
}

test "a failed build that left only an empty folder doesn't empty the site" with scenarios {
  with_site(() => {
    _ = run_command(create_site)
    main_host().run_function(() => io.make_folders("failed/assets"))
    expect run_command("put disk failed --mirror{each("", " --as img")}")
      == refusal("the source has no file in it, so it isn't mirrored")
    expect_site_intact()
  })
}

pub fn broken_note(name: Str) -> Text {
  "volgrow: {name} has a broken chain, so its copy may be wrong or cut short\n"
}

test "a mirror needs room only for what's new or changed, whether or not it removes anything"
    with scenarios {
  scenarios.run(main, autostart: false, () => {
    write_file("site/old.html", "<p>Closed</p>\n")
    for folder in ["site", "pruned"] {
      write_file("{folder}/index.html", "<p>Open daily</p>\n".repeat(34))
    }

    for folder in ["edited", "redrawn"] {
      write_file("{folder}/about.html", "<p>Since 1987</p>\n".repeat(60))
      write_file("{folder}/index.html", "<p>Open till 6</p>\n".repeat(58))
    }

    for folder in ["site", "pruned", "edited"] {
      write_file("{folder}/img/logo.svg", "<circle/>\n".repeat(300))
    }

    write_file("redrawn/img/logo.svg", "<circle/>\n".repeat(299) + "<square/>\n")
    expect run_command("create disk.img --size 16K --cluster-size 512 --from site")
      == CommandResult {}
    expect run_command("put disk.img pruned --mirror")
      == changed("0 added, 2 replaced, 1 removed", "6 clusters")
    expect run_command("put disk.img edited --mirror")
      == changed("1 added, 2 replaced, 0 removed", "2 clusters")
    expect run_command("put disk.img redrawn --mirror")
      == refusal("the volume lacks 4 clusters for this, so first run grow with --size 18944")
    expect run_command("create empty.img --size 12K --cluster-size 512") == CommandResult {}
    expect run_command("extract empty.img failed/assets") == CommandResult {}
    expect run_command("put disk.img failed --mirror")
      == refusal("the source has no file in it, so it isn't mirrored")
    expect run_command("list disk.img") == CommandResult { stdout: edited_listing }
  })
}

const edited_listing = """
  15 clusters of 512 bytes, with 8-bit entries
        folder  img
          3000  img/logo.svg
          1102  index.html
          1080  about.html
  13 clusters in use

  """
