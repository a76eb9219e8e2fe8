// Moves files and folders within a source while create, put or a mirror is listing it.
import file_details
import io
import sim
import system
import server/scenarios {
  CommandResult, main_host, read_file, read_file_bytes, run_command, start_command, write_file,
}
import /src/main { create_site, with_files, with_site }
import /src/model { File }

// Once the command has read `delay` more folders, a file or a folder is moved into one of the
// folders. It may keep its own name. With `is_undo`, the latest move is undone instead.
data Move { delay: u8, what: u8, into: u8, is_renamed: Bool, is_undo: Bool }

type Moves = List<Move> where 1 <= it.size <= 6

// What the folder `site` holds. It's tracked here, since the command would run on during a walk.
data Site { files: List<File>, latest: (Text, Text)? = none }

// No two pages have the same size, so each can be told by its bytes whatever its name.
fn Site.new() -> Site {
  names = ["a/x", "a/y", "m/n/x", "m/x", "top", "z/x"]
  pages = List.filled_by(names.size, index => model.filled_file(names[index], index + 1))
  for page in pages { write_file("site/{page.name}", page.contents) }
  Site { files: model.after_put([], pages) }
}

// Returns the old name and the new.
fn Site.names_for(self, move: Move) -> (Text, Text) {
  if move.is_undo and @latest is some((from, to)) { return (to, from) }

  from = @files[move.what % @files.size].name
  folders = model.after_remove(@files, from).filter(file => file.is_folder)
  prefix = folders.get(move.into % (folders.size + 1)).map(folder => "{folder.name}/") else ""
  (above, own_name) = from.cut_last('/')
  var to = "{prefix}{own_name else above}{if move.is_renamed { "2" } else { "" }}"
  while @files.any(file => file.name == to) { to.add("2") }
  (from, to)
}

fn Site.make(edit self, move: Move) {
  (from, to) = @names_for(move)
  main_host().run_function(() => io.rename(in_site(from), in_site(to), durable: false))
  for edit file in @files {
    if "{file.name}/".starts_with("{from}/") { file.name = to + file.name[from.size..] }
  }

  @latest = (from, to)
}

fn Site.reset_times(self) {
  time = system.FileTime.from_seconds(0)
  main_host().run_function(() => {
    file_details.set_times("site", time, time)
    for file in @files { file_details.set_times(in_site(file.name), time, time) }
  })
}

fn in_site(name: Str) -> Path {
  site: Path = "site"
  site.inside(name) else panic("the name has no .. part")
}

fn stored_files() -> List<File>? { model.parse(try read_file_bytes("disk")).files }

// A command has to store each page under a name that it had, or else fail and change no file.
fn store_while_moving(moves: [Move], do_times_change: Bool) {
  command = each("create disk --size 128K --from site", "put disk site", "put disk site --mirror")
  with_files([], () => {
    var site = Site.new()
    site.reset_times()
    if command.starts_with("put") { _ = run_command("create disk --size 128K") }
    var ever_had = copy site.files, folders_read = 0
    (original, process) = (stored_files(), start_command(command))
    for move in moves {
      folders_read += move.delay % 8
      while Fs.list_with_stat.calls.size < folders_read and process.exit_code() is none {
        scenarios.wait(1ms)
      }

      site.make(move)
      if not do_times_change { site.reset_times() }
      ever_had.extend(site.files)
    }

    exit_code = process.wait_for_exit(1m)
    if exit_code != 0 {
      expect exit_code == 1 and stored_files() == original
      return
    }

    pages = (stored_files() else panic("the command succeeded")).filter(file => not file.is_folder)
    expect pages.map(page => page.contents.size).sorted() == [1, 2, 3, 4, 5, 6]
    for page in pages { expect ever_had.has(page) }
  })
}

test "whatever is moved, and however often, each page is stored or the command fails" (moves: Moves)
    with scenarios {
  store_while_moving(moves, do_times_change: true)
}

test "one move is noticed even if the folders' times don't show it" (move: Move) with scenarios {
  store_while_moving([move], do_times_change: false)
}

test "a page that keeps ahead of each walk isn't lost" with scenarios {
  // A page goes between the folders a and z, there and back once in each walk of the five folders.
  (what, into) = each((u8(9), u8(0)), (u8(1), u8(3)))
  away = Move { delay: u8(each(1..5)), what, into, is_renamed: true, is_undo: false }
  back = Move { ..away, delay: u8(each(1..5)), is_undo: true }
  again = Move { ..back, delay: 5 - back.delay }
  store_while_moving([away, back, again, back, again], do_times_change: true)
}

test "a folder that's renamed at any moment of a command keeps its pages, or the command fails"
    with scenarios {
  with_files([], () => {
    for (name, text) in [("index.html", "i"), ("news/jan.html", "j"), ("news/feb.html", "f")] {
      write_file("site/{name}", text)
    }

    (setup, command) = each(
      ("create disk --size 64K --from site", "put disk site --mirror"),
      ("create disk --size 64K", "put disk site"),
      ("create other --size 64K", "create disk --size 64K --from site"),
    )

    _ = run_command(setup)
    (original, operation) = (stored_files(), each(1..=200))
    (result, renamed) = sim.pause_at_file_operation(
      operation,
      1m,
      () => run_command(command),
      _ => main_host().run_function(() => io.rename("site/news", "site/archive")),
    )

    if operation == 200 { expect renamed is none }  // So no moment was left out.
    if result.exit_code != 0 {
      expect result.exit_code == 1 and stored_files() == original
      return
    }

    expect run_command("extract disk out") == CommandResult {}
    for (page, text) in [("jan.html", "j"), ("feb.html", "f")] {
      expect (read_file("out/news/{page}") else read_file("out/archive/{page}")) == text
    }
  })
}

test "a page that's added as the source is listed doesn't stop a mirror" with scenarios {
  with_site(() => {
    _ = run_command(create_site)
    (result, _) = sim.pause_at_file_operation(
      each(1..=40),
      1m,
      () => run_command("put disk site --mirror"),
      _ => write_file("site/img/new.svg", "<svg/>"),
    )

    expect result.exit_code == 0
  })
}
