// What the page's code needs to know about its window. The layouts are listed in site/layouts.css.

const cramped = "(width < 40rem) and (height < 30rem)"

// A force's label goes by these, which are in pixels whatever the size of text.
const short_below = 480
const narrow_below = 600

var size = Window.size()

// The chart's width, in label heights. The chart is small on a phone, and smallest on one that's on
// its side.
pub live labels_across = if @size.1 < short_below {
  20.0
} else if @size.0 < narrow_below {
  23.0
} else {
  38.0
}

pub fn is_cramped() -> Bool { Window.matches_media(cramped) }

task watch_size {
  loop {
    @size = Window.size()
    await Window.wait_for(["resize"])
  }
}
