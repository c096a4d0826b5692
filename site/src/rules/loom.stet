// How the sheet is laid out. Warps run lengthwise, one to a row, and wefts run crosswise, one to a
// column. A thread is a chain of links, with one link for each thread that it crosses.
//
// Links are numbered along each thread in turn, warps first, so neighbors on a thread have
// neighboring numbers.

pub const columns = 160
pub const rows = 75
pub const thread_count = rows + columns
pub const crossing_count = rows * columns
pub const link_count = 2 * crossing_count

pub type Column = Int where 0 <= it < columns
pub type Row = Int where 0 <= it < rows
pub type ThreadId = Int where 0 <= it < thread_count
pub type CrossingId = Int where 0 <= it < crossing_count
pub type LinkId = Int where 0 <= it < link_count

pub type Grain = warp | weft

pub fn crossing_at(column: Column, row: Row) -> CrossingId {
  claim warp_through(result) == row and weft_through(result) == rows + column

  row * columns + column
}

pub inline fn column_of_crossing(id: CrossingId) -> Column { id % columns }
pub inline fn row_of_crossing(id: CrossingId) -> Row { id / columns }

// The two threads that were woven through a crossing.
pub spec fn warp_through(id: Int) -> Int { id / columns }
pub spec fn weft_through(id: Int) -> Int { rows + id % columns }

pub inline fn warp_in(row: Row) -> ThreadId { row }
pub inline fn weft_in(column: Column) -> ThreadId { rows + column }

// These run along the sheet's four edges.
pub const hem_threads: List<ThreadId> = [
  warp_in(0),
  warp_in(rows - 1),
  weft_in(0),
  weft_in(columns - 1),
]

pub fn link_at(grain: Grain, column: Column, row: Row) -> LinkId {
  claim grain_of(result) == grain and column_of(result) == column and row_of(result) == row

  match grain {
    :warp => row * columns + column
    :weft => crossing_count + column * rows + row
  }
}

pub fn grain_of(link: LinkId) -> Grain {
  if link < crossing_count { :warp } else { :weft }
}

// The column in which a link was woven, wherever it has slid since.
pub fn column_of(link: LinkId) -> Column {
  if link < crossing_count { link % columns } else { (link - crossing_count) / rows }
}

// The row in which a link was woven, wherever it has slid since.
pub fn row_of(link: LinkId) -> Row {
  if link < crossing_count { link / columns } else { (link - crossing_count) % rows }
}

// There are 75 warps of 160 links each, and then 160 wefts of 75.
pub spec fn length_of(thread: Int) -> Int {
  if thread < 75 { 160 } else { 75 }
}

pub spec fn first_link_of(thread: Int) -> Int { min(thread, 75) * 160 + max(thread - 75, 0) * 75 }

pub fn thread_of(link: LinkId) -> ThreadId {
  claim every thread in 0..thread_count {
    (thread == result) == (0 <= link - first_link_of(thread) < length_of(thread))
  }

  if link < crossing_count { warp_in(row_of(link)) } else { weft_in(column_of(link)) }
}

// The thread that crossed a link when it was woven.
pub inline fn thread_across(link: LinkId) -> ThreadId {
  if link < crossing_count { weft_in(column_of(link)) } else { warp_in(row_of(link)) }
}

pub fn is_warp(thread: ThreadId) -> Bool { thread < rows }

pub fn is_last_of_thread(link: LinkId) -> Bool {
  claim result == (link == link_count - 1 or thread_of(link + 1) != thread_of(link))

  if link < crossing_count { column_of(link) == columns - 1 } else { row_of(link) == rows - 1 }
}

// How many threads lie between this one and the edge that it runs beside. That's 0 for a hem.
pub fn threads_from_edge(thread: ThreadId) -> Size {
  if is_warp(thread) {
    min(thread, rows - 1 - thread)
  } else {
    min(thread - rows, thread_count - 1 - thread)
  }
}

pub fn is_on_hem(id: CrossingId) -> Bool {
  id < columns or id >= crossing_count - columns or id % columns == 0 or id % columns == columns - 1
}
