// How much room the window has.
pub type Room = narrow | medium | wide

table room_for(width: Int) -> Room {
  0..=819    => :narrow
  820..=1299 => :medium
  else       => :wide
}

pub var room = room_for(Window.size().0)

task watch_size {
  loop {
    await Window.wait_for(["resize"])
    @room = room_for(Window.size().0)
  }
}
