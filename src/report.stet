// The words that the commands print.

import printf
import system
import ./catalog { Name, Record }
import ./layout { Layout }
import ./preview { Option }
import ./survey { Work }
import ./update { Summary }

pub fn clusters_text(count: Int) -> Text { count.with_noun("cluster", "clusters") }

pub fn describe(layout: Layout) -> Text {
  "{clusters_text(layout.cluster_count)} of {layout.cluster_size} bytes, "
    + "with {layout.width()}-bit entries"
}

pub fn listing(record: Record) -> Text {
  size = if record.kind is :folder { "folder" } else { "{record.contents.size}" }
  "{size.pad_start(12)}  {printable(record.name)}"
}

pub fn broken_file(name: Name) -> Text {
  "{printable(name)} has a broken chain, so its copy may be wrong or cut short"
}

fn printable(name: Name) -> Text { printf.replace_control_chars(system.decode_file_name(name)) }

pub fn summary(done: Summary) -> Text {
  "files:     {done.added.with_commas()} added, {done.replaced.with_commas()} replaced, "
    + "{done.removed.with_commas()} removed\nfree:      {clusters_text(done.free)}"
}

pub fn forecast(layout: Layout, work: Work) -> Text {
  lines: List<Text> = match work {
    :nothing => ["plan:      none, since a disk of this size has no room for another cluster"]
    :call_off(_) => [
      "plan:      call off the interrupted growth, since this size has no room for another cluster",
    ]
    :finish(growth, _) => [
      "plan:      finish the interrupted growth, which has moved {clusters_text(growth.moved)}",
    ]
    :grow(job) => [
      "evacuate:  {describe_option(job.preview.evacuate)}",
      "renumber:  {describe_option(job.preview.renumber)}",
      "plan:      {job.chosen.strategy.name}, moving {clusters_text(job.chosen.moved)}"
        + describe_progress(job.progress.moved),
    ]
  }

  "volume:    {describe(layout)}\n{lines.join("\n")}"
}

fn describe_progress(moved: Size) -> Text {
  if moved == 0 {
    ""
  } else {
    ", of which an interrupted run has moved {moved.with_commas()}"
  }
}

fn describe_option(option: Option) -> Text {
  match option {
    :possible(estimate) => {
      target = estimate.plan.target
      "moves {clusters_text(estimate.moved)} and writes {estimate.cost.with_commas()} bytes, "
        + "for {clusters_text(target.cluster_count)} with {target.width()}-bit entries"
    }
    :no_layout => "not possible on a disk of this size"
    :no_room_for_journal => "not possible, since the added space can't hold its journal"
  }
}
