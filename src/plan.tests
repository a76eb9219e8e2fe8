// The numbers are 2 to 201.
const small = Layout { cluster_size: 512, table_clusters: 1, retired: 0, cluster_count: 200 }

fn disk_of(room: Size) -> Size { 8192 + room * 512 }

test "evacuating retires the front numbers, and keeps the rest" {
  plan = Strategy.evacuate.plan(small, disk_of(1000)) else panic("there's room to grow")
  expect plan.target == Layout { ..small, table_clusters: 3, retired: 2, cluster_count: 997 }
  expect [0, 1, 2, 3, 4, 201].map(entry => Int(plan.relink(entry))) == [0, 1, 202, 203, 4, 201]
}

test "renumbering starts again from 2" {
  plan = Strategy.renumber.plan(small, disk_of(1000)) else panic("there's room to grow")
  expect plan.target == Layout { ..small, table_clusters: 3, cluster_count: 997 }
  expect [0, 1, 2, 3, 4, 201].map(entry => Int(plan.relink(entry))) == [0, 1, 200, 201, 2, 199]
}

test "retired numbers can cost the table a cluster" {
  expect Strategy.evacuate.plan(small, disk_of(1026))?.displaced_slots() == 3
  expect Strategy.renumber.plan(small, disk_of(1026))?.displaced_slots() == 2
}

test "entries aren't widened for the sake of retired numbers" {
  source = Layout { ..small, retired: 10 }
  expect Strategy.evacuate.plan(source, disk_of(245))?.target.cluster_count == 244
  expect Strategy.evacuate.plan(source, disk_of(246)) is none
  expect Strategy.renumber.plan(source, disk_of(246))?.target.width() == 8
}

expect Strategy.renumber.plan(small, disk_of(100_000))?.displaced_slots() == 200

test "a volume that has grown can't grow again on the same disk" (source: Layout, added: u32) {
  disk_size = source.end() + Int(added) * each(100, source.cluster_size)
  plan = each(Strategy.all).plan(source, disk_size) else return
  expect Strategy.all.all(again => again.plan(plan.target, disk_size) is none)
}
