// The three sliders.

pub type Percent = Int where 0 <= it <= 100

pub data Settings { gravity: Percent = 50, springiness: Percent = 50, cling: Percent = 50 }
