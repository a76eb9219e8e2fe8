// Copies a volume's files out into a folder.

import io
import system
import ./allocation { TableReader }
import ./catalog { Name }
import ./damage { Damage }
import ./entries { Chain }
import ./header { Header }
import ./image
import ./soundness

// Never replaces a file. A Folder refuses any name that would lead out of it. It goes on past a
// file whose chain is broken, and passes its name to `on_broken`.
pub fn extract_files(file: io.File, header: Header, destination: Path, on_broken: fn(Name)) {
  folder = io.Folder.open_or_create(destination)
  var links = TableReader(file, header.layout), buffer = image.new_buffer()
  catalog.each_record(file, header, record => {
    name = system.decode_file_name(record.name)
    match record.kind {
      :folder => folder.make_folders(name, durable: false)
      :file => {
        output = folder.create_new(name, replacing: none)
        copy_out(file, edit links, record.contents, edit buffer, output) catch Damage(damage) {
          if damage is not :broken_chain | :stray_link { fail damage }
          on_broken(record.name)
        }

        output.close()
      }
    }
  })

  folder.sync_tree()

  // This comes last, so that files can still be rescued from a damaged volume. It fails if any
  // chain was broken.
  soundness.verify(file, header)
}

fn copy_out(
  file: io.File,
  edit links: TableReader,
  contents: Chain,
  edit buffer: [u8],
  output: io.File,
) {
  layout = links.layout
  links.each_run(contents, image.buffer_size, (first, size) => {
    image.read_into(file, layout.cluster_offset(first), edit buffer[..size])
    output.add(buffer[..size])
  })
}
