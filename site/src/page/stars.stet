// The three stars that an evening can earn, with those that it has filled in.
import icons { Icon }
import ../rules/week { Stars }
import ./words

pub view StarRow(earned: Stars) {
  <span class="stars" role="img" aria-label={words.stars(earned)}>
    for k in 0..3 {
      <span class.earned={k < earned}><Icon name={icons.star}/></span>
    }
  </span>
}
