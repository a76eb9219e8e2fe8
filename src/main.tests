// These tests run the real main on a simulated machine. Those of arguments and of taking turns are
// here, and the rest are in commands/, where they use the helpers below.
import server/scenarios { CommandResult, check_concurrent, read_file, run_command }

pub const create_site = "create disk --size 64K --cluster-size 512 --from site"

pub const site_listing = """
             0  empty
        folder  img
          3889  img/bun.svg
            15  index.html
  10 clusters in use

  """

// No two of its clusters are alike.
pub fn photo_text() -> Text { List.filled_by(1000, n => "{n}").join(" ") }

pub fn with_files(files: [(Str, Str)], scene: fn()) {
  scenarios.run(
    main,
    autostart: false,
    files: files.map(((name, text)) => (name, text.bytes)),
    scene,
  )
}

// The machine has a small website in the folder `site`, and no image yet.
pub fn with_site(scene: fn()) {
  photo = photo_text()
  with_files(
    [("site/index.html", "<h1>Bakery</h1>"), ("site/img/bun.svg", photo), ("site/empty", "")],
    scene,
  )
}

pub fn expect_site_intact() {
  expect run_command("list disk").stdout.ends_with("entries\n{site_listing}")
  expect run_command("extract disk out") == CommandResult {}
  expect read_file("out/index.html") == "<h1>Bakery</h1>"
  expect read_file("out/img/bun.svg") == photo_text()
  expect read_file("out/empty") == ""
}

pub fn refusal(message: Str) -> CommandResult {
  CommandResult { exit_code: 1, stderr: "volgrow: {message}\n" }
}

pub fn changed(files: Str, free: Str) -> CommandResult {
  CommandResult { stdout: "files:     {files}\nfree:      {free}\n" }
}

pub fn broken_note(name: Str) -> Text {
  "volgrow: {name} has a broken chain, so its copy may be wrong or cut short\n"
}

test "wrong arguments exit with 2" with scenarios {
  with_site(() => {
    for options in ["", "--size big", "--size=-1", "--size 99P", "--size 1M --cluster-size 1000"] {
      expect run_command("create disk {options}").exit_code == 2
    }

    expect run_command("--help").stdout.contains("usage")
  })
}

test "a name with an empty, . or .. part is a wrong argument" with scenarios {
  with_site(() => {
    _ = run_command(create_site)
    for name in [
      "''", "/img", "img/", "img//bun.svg", ".", "./img", "img/.", "..", "img/../empty",
    ] {
      expect run_command("remove disk {name}").exit_code == 2
      expect run_command("put disk site --as {name}").exit_code == 2
    }

    expect_site_intact()
  })
}

table Concurrent | arguments: Str {
  grow           | "grow disk --size 200K"
  grow_more      | "grow disk --size 400K"
  list           | "list disk"
  remove         | "remove disk img"
  remove_inside  | "remove disk img/bun.svg"
  put            | "put disk site/index.html --as img/new.html"
  put_folder     | "put disk site"
  mirror         | "put disk site/img --mirror"
}

test "two commands at once act as if one ran after the other" (
  first: Concurrent,
  second: Concurrent,
) with scenarios {
  with_site(() => {
    _ = run_command(create_site)
    check_concurrent(first.arguments, second.arguments)
  })
}
