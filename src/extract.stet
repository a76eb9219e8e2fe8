// Copies a volume's files out into a folder.

import io
import system
import ./allocation { TableReader }
import ./catalog
import ./header { Header }
import ./image
import ./soundness

// Never replaces a file. A Folder refuses any name that would lead out of it.
pub fn extract_files(file: io.File, header: Header, destination: Path) {
  folder = io.Folder.open_or_create(destination)
  var links = TableReader(file, header.layout), buffer = image.new_buffer()
  catalog.each_record(file, header, record => {
    name = system.decode_file_name(record.name)
    match record.kind {
      :folder => folder.make_folders(name, durable: false)
      :file => {
        output = folder.create_new(name, replacing: none)
        links.each_run(record.contents, image.buffer_size, (first, size) => {
          image.read_into(file, header.layout.cluster_offset(first), edit buffer[..size])
          output.add(buffer[..size])
        })

        output.close()
      }
    }
  })

  folder.sync_tree()

  // This comes last, so that files can still be rescued from a damaged volume.
  soundness.verify(file, header)
}
