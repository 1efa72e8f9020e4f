// The kinds of work that a task can tell apart. Each has its own pace, and its own sign test.

pub const kind_count = 4

pub type Kind = Int where 0 <= it < kind_count
