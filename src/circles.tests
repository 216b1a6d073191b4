// Reads "ab bc" as a waiting for b, and b for c.
fn waits_in(text: Str) -> List<Wait> {
  text.words().map(pair => Wait { waiter: pair[..1], wanted: pair[1..] })
}

fn circle(waits: Str, new: Str) -> Text? {
  closed_by(waits_in(waits), waits_in(new)[0]).map(names => names.join(""))
}

expect circle("", "aa") == "aa"
expect circle("ab", "ba") == "bab"
expect circle("cd bc ax ab", "da") == "dabcd"

// Two builds may want the same output, and one build may want it twice.
expect circle("ab ac bd", "cd") is none
expect circle("ab", "ab") is none

// A circle that's somehow on record already doesn't trap the search.
expect circle("bc cb", "ab") is none
