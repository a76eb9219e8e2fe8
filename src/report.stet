// The words that the commands print.

import printf
import system
import ./catalog { Record }
import ./layout { Layout }

pub fn clusters(count: Int) -> Text { count.with_noun("cluster", "clusters") }

pub fn describe(layout: Layout) -> Text {
  "{clusters(layout.cluster_count)} of {layout.cluster_size} bytes, "
    + "with {layout.width()}-bit entries"
}

pub fn listing(record: Record) -> Text {
  size = if record.kind is :folder { "folder" } else { "{record.contents.size}" }
  "{size.pad_start(12)}  {printf.replace_control_chars(system.decode_file_name(record.name))}"
}
