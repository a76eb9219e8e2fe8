// Runs preview and grow.
import server/scenarios { CommandResult, read_file, read_file_bytes, run_command, write_file }
import /src/main { create_site, expect_site_intact, refusal, with_files, with_site }

// Each plan writes 2,560 bytes of moves, 3,072 of table and 128 of catalog. Its journal has three
// heads of 16 bytes, the catalog again, and 176 or 168 bytes of entries.
const forecast = """
  volume:    111 clusters of 512 bytes, with 8-bit entries
  evacuate:  moves 5 clusters and writes 6,112 bytes, for 2,026 clusters with 12-bit entries
  renumber:  moves 5 clusters and writes 6,104 bytes, for 2,026 clusters with 12-bit entries
  plan:      renumber, moving 5 clusters

  """

test "a preview shows both plans, and changes nothing" with scenarios {
  with_site(() => {
    _ = run_command(create_site)
    original = read_file_bytes("disk")
    expect run_command("preview disk --size 1M") == CommandResult { stdout: forecast }
    expect run_command("preview disk").stdout.contains("plan:      none")
    expect run_command("preview disk --size 63K")
      == refusal("the disk has 65536 bytes, and can't be made smaller")
    expect read_file_bytes("disk") == original
  })
}

test "grow does what the preview showed, and only once" with scenarios {
  with_site(() => {
    _ = run_command(create_site)
    expect run_command("grow disk --size 1M")
      == CommandResult { stdout: "{forecast}done:      moved 5 clusters\n" }
    expect_site_intact()

    grown = read_file_bytes("disk")
    expect run_command("grow disk --size 1M").stdout.ends_with("moved 0 clusters\n")
    expect read_file_bytes("disk") == grown
  })
}

const free_growth = """
  volume:    15 clusters of 512 bytes, with 8-bit entries
  evacuate:  moves 0 clusters and writes 0 bytes, for 111 clusters with 8-bit entries
  renumber:  moves 0 clusters and writes 0 bytes, for 111 clusters with 8-bit entries
  plan:      evacuate, moving 0 clusters
  done:      moved 0 clusters

  """

const widening_forecast = """
  volume:    111 clusters of 512 bytes, with 8-bit entries
  evacuate:  moves 5 clusters and writes 6,048 bytes, for 2,026 clusters with 12-bit entries
  renumber:  moves 5 clusters and writes 6,040 bytes, for 2,026 clusters with 12-bit entries
  plan:      renumber, moving 5 clusters

  """

const no_growth = """
  volume:    2,026 clusters of 512 bytes, with 12-bit entries
  plan:      none, since a disk of this size has no room for another cluster
  done:      moved 0 clusters

  """

const grown_listing = """
  2,026 clusters of 512 bytes, with 12-bit entries
        folder  img
          3000  img/logo.svg
           624  index.html
  9 clusters in use

  """

test "a site grows within its table, then widens it, and then has no room to grow" with scenarios {
  (logo, page) = ("<circle/>\n".repeat(300), "<p>Fresh bread daily.</p>\n".repeat(24))
  with_files([("site/img/logo.svg", logo), ("site/index.html", page)], () => {
    expect run_command("create disk.img --size 16K --cluster-size 512 --from site")
      == CommandResult {}
    expect run_command("grow disk.img --size 64K") == CommandResult { stdout: free_growth }
    expect run_command("preview disk.img --size 63K")
      == refusal("the disk has 65536 bytes, and can't be made smaller")
    expect run_command("preview disk.img --size 1M") == CommandResult { stdout: widening_forecast }
    expect run_command("grow disk.img --size 1M")
      == CommandResult { stdout: "{widening_forecast}done:      moved 5 clusters\n" }
    expect run_command("grow disk.img") == CommandResult { stdout: no_growth }
    expect run_command("list disk.img") == CommandResult { stdout: grown_listing }

    extracted = run_command("extract disk.img site")
    expect extracted.exit_code == 1
      and extracted.stdout == ""
      and extracted.stderr.contains("exists")
    expect read_file("site/img/logo.svg") == logo and read_file("site/index.html") == page
  })
}

test "with no size, the volume fills the larger disk that it was copied to" with scenarios {
  with_site(() => {
    _ = run_command(create_site)
    var bytes = read_file_bytes("disk") else panic("the volume was created")
    bytes.grow_to(1 << 20, 0xee)
    write_file("disk", bytes)
    expect run_command("grow disk").stdout.starts_with(forecast)
    expect_site_intact()
  })
}

test "a size that the host can't provide changes nothing" with scenarios {
  with_site(() => {
    _ = run_command(create_site)
    original = read_file_bytes("disk")
    expect run_command("grow disk --size 1P").exit_code == 1
    expect read_file_bytes("disk") == original
  })
}

test "a growth that has no room for its journal is refused, and changes nothing" with scenarios {
  with_site(() => {
    write_file("site/orders.txt", List.filled(340_000, u8('x')))
    _ = run_command("create disk --size 350K --cluster-size 512 --from site")
    original = read_file_bytes("disk")
    expect run_command("{each("preview", "grow")} disk --size 351K")
      == refusal("the added space can't hold the journal, so choose a larger size")
    expect read_file_bytes("disk") == original
  })
}

test "whatever fails, growing again finishes the job" with scenarios {
  with_site(() => {
    _ = run_command(create_site)
    simulate(() => { _ = run_command("grow disk --size 1M") })

    expect run_command("grow disk --size 1M").exit_code == 0
    scenarios.power_loss()
    expect run_command("list disk").stdout.starts_with("2,026 clusters")
    expect_site_intact()
  })
}

test "whatever fails as the table grows over unwritten space, growing again finishes the job"
    with scenarios {
  with_site(() => {
    _ = run_command(create_site)
    simulate(() => { _ = run_command("grow disk --size 4M") })

    expect run_command("grow disk --size 4M").exit_code == 0
    scenarios.power_loss()
    expect_site_intact()
  })
}
