// What each key does.
import extra/tui { Key }
import ./app { Action }

pub const reminder = "arrows pan  + - zoom  c crowded  x excluded  Tab route  ? help  q quit"

pub const help: List<(Text, Text)> = [
  ("arrows, h j k l", "pan across stops and departures"),
  ("PgUp PgDn", "up or down a screen"),
  ("Home End, g G", "the first or last stop, or row"),
  ("[ ]", "the same time on the day before or after"),
  ("Tab, Shift-Tab", "the next or previous route"),
  ("- or Esc", "zoom out, to typical hours or departures"),
  ("+ or Enter", "zoom in, to one trip's figures"),
  ("t", "switch between hours and timetabled departures"),
  ("b", "switch those between average and busy-day loads"),
  ("c C", "the next or previous crowded stretch"),
  ("x X", "the next or previous excluded trip"),
  ("v", "color by load, or by what rests on corrections"),
  ("< >", "allow less or more correction"),
  ("q", "quit"),
]

// `page` is how many rows are on the screen.
pub fn action_for(key: Key, mods: tui.Mods, page: i32) -> Action? {
  if key is :tab and mods is :shift { return :route(:back) }
  if mods is not :plain { return none }
  match key {
    :left | :char('h') => :across(:back)
    :right | :char('l') => :across(:forward)
    :up | :char('k') => :down(-1)
    :down | :char('j') => :down(1)
    :page_up => :down(-page)
    :page_down | :char(' ') => :down(page)
    :home => :end_of_route(:back)
    :end => :end_of_route(:forward)
    :char('g') => :end_of_rows(:back)
    :char('G') => :end_of_rows(:forward)
    :char('[') => :day(:back)
    :char(']') => :day(:forward)
    :tab => :route(:forward)
    :enter | :char('+') | :char('=') => :zoom_in
    :escape | :char('-') => :zoom_out
    :char('c') => :jump(:crowded, :forward)
    :char('C') => :jump(:crowded, :back)
    :char('x') => :jump(:excluded, :forward)
    :char('X') => :jump(:excluded, :back)
    :char('t') => :switch_grouping
    :char('b') => :switch_statistic
    :char('v') => :switch_measure
    :char('<') => :allow(:back)
    :char('>') => :allow(:forward)
    else => none
  }
}
