// The starting design with some seat's height, in each form that a designer may have kept. These
// are written out, so that they stay as they are if the program's own forms change.

pub fn link_with_seat(height: Int) -> Text {
  "/?design=a_-30_140_-80_135_215_-35_190_420_0_-55_140_-205_200_10_3_25_{height}_220"
}

pub fn saved_before_frames(height: Int) -> Text { `{` + saved_numbers(height) + `}` }

pub fn saved_before_inches(height: Int) -> Text {
  `{` + saved_numbers(height) + `,"frame":{"obstacles":[],"area":null}}`
}

fn saved_numbers(height: Int) -> Text {
  `"poses":[{"x":-30,"y":140,"tilt":-80},{"x":135,"y":215,"tilt":-35},{"x":190,"y":420,"tilt":0}],`
    + `"attachments":[{"along":-55,"depth":140},{"along":-205,"depth":200}],`
    + `"driven":"a","step":10,"tolerance":3,"finger_gap":25,`
    + "\"seat_height\":{height},\"board_length\":220"
}
