import ./helpers { replayed }
import ./waste { discards_in }

// The route of the discard of the function `top`. Every event of the log is at time 0.
fn top_route(events: Str) -> Text {
  run = replayed("0 {events.replace("; ", "; 0 ")}")
  discard = discards_in(run).first_where(each => run.names.text(each.function) == "top")
    else panic("top was discarded")
  Routes.of(run).names(discard).map(name => run.names.text(name)).join(" > ")
}

// Two compilations that make the assumption, and two that copy the first of those.
const leaves = "compile 1 early; assume 1 a; install 1; compile 2 late; assume 2 a; install 2; "
  + "compile 3 left; inline 3 1; install 3; compile 4 right; inline 4 1; install 4"

fn route_after(events: Str) -> Text { top_route("{leaves}; compile t top; {events}; invalidate a") }

test "a route lists copies of source and of compiled code, and stops where it's assumed" {
  expect route_after("assume t a") == "top"
  expect route_after("inline t x f; inline x y g; inline y z h; assume y a") == "top > f > g"
  expect route_after("inline t x f; inline x 3") == "top > f > left > early"
  expect route_after("inline t x top; assume x a") == "top > top"
}

test "the fewest compiled copies come first, however many copies of source there are" {
  expect route_after("inline t 3; inline t 2") == "top > late"
  expect route_after("inline t 1; inline t x f; inline x y g; assume y a") == "top > f > g"
}

test "then the earliest assume line comes first" {
  expect route_after("inline t 2; inline t 1") == "top > early"
  expect route_after("inline t x f; inline t y g; assume y a; assume x a; assume t a") == "top > g"
}

test "then the inline lines are compared from the left" {
  expect route_after("inline t 4; inline t 3") == "top > right > early"
  expect route_after("inline t x f; inline t 3; inline x 4") == "top > f > right > early"
  expect route_after("inline t x f; inline t y g; inline y 3; inline x 3")
    == "top > f > left > early"
}

test "a route goes through a copy whose original has ended" {
  expect route_after("inline t 3; retire 3; discard 1 full") == "top > left > early"
}

test "a route is as it stood at the break" {
  again = "compile 5 new; assume 5 a; install 5; inline x 5; assume x a; assume t a"
  expect route_after("inline t x f; inline t 3; invalidate a; {again}") == "top > left > early"
}

test "a stated reason has no copies, even if a break reaches the code later" {
  expect route_after("inline t 3; discard t a") == "top"
}
