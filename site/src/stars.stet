import icons { Icon }

pub view Star(is_earned: Bool) {
  <span class="star" class.earned={is_earned}><Icon name={icons.star}/></span>
}

pub view StarRow(earned: Int) {
  <span class="stars" role="img" aria-label="{earned} of 3 stars">
    for star in 0..3 { <Star is_earned={star < earned}/> }
  </span>
}
