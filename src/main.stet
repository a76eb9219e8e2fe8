// The command line. It exits with 1 if a command fails, and with 2 if the arguments are wrong.

import cli
import io
import settings
import system
import ./catalog
import ./create { create_volume }
import ./extract { extract_files }
import ./growth
import ./image
import ./layout { ClusterSize, Layout }
import ./mirror { mirror_source }
import ./put { put_source }
import ./remove { remove_name }
import ./report
import ./soundness
import ./survey { Work, survey }
import ./tree
import ./update

// A bare walk can miss what's moved meanwhile.
claim never uses io.walk except [tree.list]

// Enlarges a cluster-chain volume in place. An image is a file that simulates its disk.
type Command =
  | grow(image: cli.File, GrowOptions)  // enlarge a volume, or resume doing so
  | preview(image: cli.File, GrowOptions)  // show what growing would cost
  | create(image: cli.File, CreateOptions)  // make a new volume
  | list(image: cli.File)  // list a volume's files, and check it
  | extract(image: cli.File, folder: cli.File)  // copy its files out into a folder
  | put(image: cli.File, source: cli.File, PutOptions)  // copy a file or a folder's contents in
  | remove(image: cli.File, name: VolumePath)  // remove a file, or a folder with all that's in it

type VolumePath = Text
  where it.split('/').all(part => part is not "" | "." | ".."),
    "must be a path from the volume's top, such as img/logo.png, with no empty, . or .. part"

// Most hosts allow no longer name, and one that extract can't write stops it.
const max_part_size = 255

type NewPath = VolumePath
  where system.raw_name_bytes(it).split('/').all(part => part.size <= max_part_size),
    "can't have a part that's longer than 255 bytes"

data GrowOptions {
  size: ByteCount?,  // the disk's new size, if the image isn't that large already
}

data CreateOptions {
  size: ByteCount,                   // the disk's size, such as 1440K, 64M or 2G
  from: cli.File?,                   // a folder to copy into the volume
  cluster_size: ClusterSize = 4096,  // a power of two from 512 to 65536
}

data PutOptions {
  name: NewPath?,  // the file's path in the volume, or the folder to put the contents in
  mirror: Bool,    // also remove whatever the source lacks, from NAME or the whole volume
}

Command is cli.Cli

PutOptions is cli.Cli { name as "--as NAME" }

GrowOptions is cli.Cli { size as "--size SIZE" }

CreateOptions is cli.Cli {
  size as "--size SIZE", from as "--from FOLDER", cluster_size as "--cluster-size BYTES"
}

type ByteCount { bytes: Size }

ByteCount is Shown {
  fn text(self) -> Text { "{@bytes}" }
}

ByteCount is FromText {
  misfit = "must be a size, such as 1440K, 64M or 2G"

  fn read(text: Str) -> ByteCount? {
    ByteCount { bytes: try Size.of(try settings.SizeBase.binary.parse_size(text)) }
  }
}

// What a command has to say. It's printed once the image is closed, even if the command fails.
data Output { lines: List<Text> = [], warnings: List<Text> = [] }

fn Output.add(edit self, take line: Text) { @lines.push(line) }

fn Output.print(self) {
  for line in @lines { Console.print(line) }
  for warning in @warnings { io.print_error("volgrow: {warning}") }
}

fn grow(path: Path, size: Size?, edit output: Output) {
  file = image.open_to_write(path)
  header = update.finish_interrupted(file)
  work = survey(file, header, size)
  show_forecast(header.layout, work)
  moved = growth.carry_out(file, header, work)
  output.add("done:      moved {report.clusters_text(moved)}")
}

fn show_forecast(layout: Layout, work: Work) {
  io.write_stdout("{report.forecast(layout, work)}\n")
}

fn preview(path: Path, size: Size?, edit output: Output) {
  claim never uses files except [files.read, io.File.lock]

  file = image.open_to_read(path)
  header = image.read_header(file)
  output.add(report.forecast(header.layout, survey(file, header, size)))
}

fn list(path: Path, edit output: Output) {
  file = image.open_to_read(path)
  header = image.read_settled_header(file)
  output.add(report.describe(header.layout))
  catalog.each_record(file, header, record => output.add(report.listing(record)))
  output.add("{report.clusters_text(soundness.verify(file, header))} in use")
}

fn extract(path: Path, folder: Path, edit output: Output) {
  file = image.open_to_read(path)
  extract_files(file, image.read_settled_header(file), folder, name => {
    output.warnings.push(report.broken_file(name))
  })
}

fn put(path: Path, source: Path, options: PutOptions, edit output: Output) {
  file = image.open_to_write(path)
  done = if options.mirror {
    mirror_source(file, source, options.name)
  } else {
    put_source(file, source, options.name)
  }

  output.add(report.summary(done))
}

fn remove(path: Path, name: VolumePath, edit output: Output) {
  file = image.open_to_write(path)
  output.add(report.summary(remove_name(file, system.raw_name_bytes(name))))
}

fn run(command: Command, edit output: Output) {
  // The image is only open in here, where waiting for a reader could hold up other commands. Only
  // grow's forecast and a note on waiting for the lock have to be shown before the work.
  claim never uses Stdout except [show_forecast]
  claim never uses Log except [io.File.lock]

  match command {
    :grow(file, options) => grow(file.path(), options.size?.bytes, edit output)
    :preview(file, options) => preview(file.path(), options.size?.bytes, edit output)
    :create(file, options) => {
      create_volume(file.path(), options.size.bytes, options.cluster_size, options.from?.path())
    }
    :list(file) => list(file.path(), edit output)
    :extract(file, folder) => extract(file.path(), folder.path(), edit output)
    :put(file, source, options) => put(file.path(), source.path(), options, edit output)
    :remove(file, name) => remove(file.path(), name, edit output)
  }
}

fn main() -> u8 {
  command = cli.read<Command>("volgrow") catch e { return cli.report(e) }
  var output = Output {}
  run(command, edit output) catch e {
    output.print()
    return io.report(1, "volgrow: {e}")
  }

  output.print()
  0
}
