// The words that the commands print.

import ./layout { Layout }

pub fn describe(layout: Layout) -> Text {
  "{layout.cluster_count.with_noun("cluster", "clusters")} of {layout.cluster_size} bytes, "
    + "with {layout.width()}-bit entries"
}
