// Helpers for the tests whose image is the file `disk`. They call the program's code, so they're
// kept apart from model.tests.
import io
import ./growth { carry_out, checkpoint_bytes }
import ./header { Header }
import ./image
import ./model { File, Volume }
import ./put { Refusal }
import ./survey { survey }
import ./update { Summary, finish_interrupted }

pub fn volume() -> Volume { model.parse(io.read("disk")) }
pub fn files_on_disk() -> List<File> { volume().files }
pub fn header_on_disk() -> Header { image.read_header(io.open("disk")) }

// Does what the grow command does, and returns how many clusters it moved.
pub fn grow_disk(size: Size?, checkpoint: Size = checkpoint_bytes) -> ignorable Size {
  file = image.open_to_write("disk")
  header = finish_interrupted(file)
  carry_out(file, header, survey(file, header, size), checkpoint)
}

pub fn finish_update() { _ = finish_interrupted(image.open_to_write("disk")) }

// Expects a put to be refused for lack of this many clusters, and returns the size that it names.
pub fn refused_size<E>(lacking: Int, attempt: fn() -> Summary fails E | Refusal) -> Size {
  _ = attempt() catch Refusal(:no_room(said, some(size))) {
    expect said == lacking
    return size
  }

  panic("the put had too few clusters")
}
