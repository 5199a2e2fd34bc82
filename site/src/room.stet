// How much of the window the page leaves for the picture. A style sheet's breakpoints can't be
// shared with code, so these sizes, in pixels, repeat those in app.css. room.tests fails if the two
// part.

const widest_page = 1500

// From this width, the diary is in a column beside the picture.
const two_columns_from = 1040
const side_column = 420
const column_gap = 20

// The page's padding on each side.
const two_column_padding = 20
const one_column_padding = 8

// In two columns that are narrower than this, the caption has more room.
const short_caption_from = 1280
const extra_caption = 32

// About what the masthead, the caption, the cards and the toolbar take in a wide window.
const other_rows = 292
const other_rows_if_crowded = 360

// With this many stalls, a card has room only for each cord's initial, and its chips take more
// rows.
pub fn is_crowded(stall_count: Int) -> Bool { stall_count > 5 }

pub fn width_in(window_width: Int) -> Int {
  if window_width < two_columns_from { return window_width - 2 * one_column_padding }
  min(window_width, widest_page) - 2 * two_column_padding - column_gap - side_column
}

// This is an estimate, which should leave the cards and the toolbar in a window of two columns.
pub fn height_in(window_width: Int, window_height: Int, stall_count: Int) -> Int {
  caption = if two_columns_from <= window_width < short_caption_from { extra_caption } else { 0 }
  window_height - caption - if is_crowded(stall_count) { other_rows_if_crowded } else { other_rows }
}
