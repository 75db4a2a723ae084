// What the page and the server both know about a homework set.

pub const max_set_problems = 20
