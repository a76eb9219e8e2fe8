// Runs the commands on images that are damaged, or aren't ready to be read.
import crc
import server/scenarios { CommandResult, read_file_bytes, run_command, write_file }
import /src/main { broken_note, create_site, refusal, with_site }
import /src/model { LinkIndex, LinkTarget }

test "what isn't a volume is refused" with scenarios {
  with_site(() => {
    expect run_command("list disk") == refusal("\"disk\": no such file or folder")
    expect run_command("list site/index.html")
      == refusal("this isn't a volume, or both copies of its header are damaged")
  })
}

test "an image that has lost its end is refused, and not padded with zeros" with scenarios {
  with_site(() => {
    _ = run_command(create_site)
    bytes = read_file_bytes("disk") else panic("the volume was created")
    write_file("disk", bytes[..10_000])
    for command in ["grow disk --size 1M", "extract disk out"] {
      expect run_command(command) == refusal("the image is shorter than its volume")
    }

    expect read_file_bytes("disk") == bytes[..10_000]
  })
}

test "each command that reads a volume fails if list finds it damaged" (
  stray: (LinkIndex, LinkTarget),
) with scenarios {
  with_site(() => {
    write_file("disk", model.with_stray_links([stray]))
    write_file("small/empty", "")
    listed = run_command("list disk")
    command = each(
      "extract disk out",
      "preview disk --size 1M",
      "grow disk --size 1M",
      "remove disk 0",
      "put disk site/empty",
      "put disk small --mirror",
    )

    var result = run_command(command)
    if command.starts_with("extract") {
      for (name, contents) in model.follow_chains(model.with_stray_links([stray])) {
        if contents is none { result.stderr = result.stderr.trim_prefix(broken_note(name)) }
      }
    }

    expect (result.exit_code, result.stderr) == (listed.exit_code, listed.stderr)
  })
}

test "a damaged volume is listed as far as it can be, and then refused" with scenarios {
  with_site(() => {
    _ = run_command(create_site)
    listing = run_command("list disk").stdout
    var bytes = read_file_bytes("disk") else panic("the volume was created")
    record = (bytes.find_bytes("index.html") else panic("it's in the catalog")) - 16
    (at, missing, message) = each(
      (record + 4, "          15  index.html\n", "the catalog has a damaged record"),
      (8192 + 50, "", "some clusters are in use, but belong to no file"),
    )

    bytes[at] = 2
    write_file("disk", bytes)
    stdout = listing.trim_suffix("{missing}10 clusters in use\n")
    expect run_command("list disk") == CommandResult { ..refusal(message), stdout }
  })
}

test "a volume can't be read while an update is unfinished" with scenarios {
  with_site(() => {
    _ = run_command(create_site)
    var bytes = read_file_bytes("disk") else panic("the volume was created")
    bytes[36] = 3
    bytes.store_le32(508, crc.crc32(0, bytes[..508]))
    write_file("disk", bytes)
    expect run_command(each("list disk", "extract disk out", "preview disk --size 1M"))
      == refusal("a change was interrupted, so run put, remove or grow to finish it")
  })
}
