// Runs extract, to rescue the files of a damaged volume.
import server/scenarios { CommandResult, read_file, read_file_bytes, run_command, write_file }
import /src/main { broken_note, create_site, with_files, with_site }
import /src/model { LinkIndex, LinkTarget }

test "one broken link costs extract only that page, which it names" with scenarios {
  with_files([], () => {
    names = List.filled_by(100, page => "page-{page.zero_pad(2)}.html")
    for name in names { write_file("site/{name}", "<p>{name}</p>") }
    _ = run_command("create disk --size 1M --from site")
    var bytes = read_file_bytes("disk") else panic("the volume was created")
    bytes[8193] = 0
    write_file("disk", bytes)

    result = run_command("extract disk out")
    for name in names { expect read_file("out/{name}") == "<p>{name}</p>" }
    expect result == CommandResult {
      exit_code: 1,
      stderr: broken_note("page-00.html") + run_command("list disk").stderr,
    }
  })
}

// Each file whose chain is whole has to come out exactly, and each of the others has to be named.
fn extract_with_strays(strays: [(LinkIndex, LinkTarget)]) {
  catalog_entry = 8192 + model.parse(model.with_stray_links([])).places[0].0 - 2
  var bytes = model.with_stray_links(strays)
  bytes[catalog_entry] = 1  // A broken catalog does stop it.
  with_files([], () => {
    write_file("disk", bytes)
    result = run_command("extract disk out")
    var notes = ""
    for (name, contents) in model.follow_chains(bytes) {
      if contents is none {
        notes.add(broken_note(name))
      } else {
        expect read_file_bytes("out/{name}") == contents
      }
    }

    listed = run_command("list disk")
    expect result == CommandResult { exit_code: listed.exit_code, stderr: notes + listed.stderr }
    expect notes.is_empty() or result.exit_code == 1
  })
}

test "wherever one link strays, extract copies each sound file and names the rest" with scenarios {
  extract_with_strays([(each(0..18), each(0..16))])
}

test "when several links stray, extract copies each sound file and names the rest" (
  strays: [(LinkIndex, LinkTarget); 4],
) with scenarios {
  extract_with_strays(strays)
}

test "a file that's in the way stops extract, which names the broken files before it"
    with scenarios {
  with_site(() => {
    _ = run_command(create_site)
    var bytes = read_file_bytes("disk") else panic("the volume was created")
    bytes[8193] = 200
    write_file("disk", bytes)
    write_file("out/index.html", "mine")
    result = run_command("extract disk out")
    expect result.exit_code == 1 and result.stderr.starts_with(broken_note("img/bun.svg"))
    expect result.stderr.ends_with("it already exists\n")
  })
}
