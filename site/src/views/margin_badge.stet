// A margin, with an arrow so that better and worse don't differ by color alone.
import icons { Icon }
import ../rules/margin { label }

pub view Margin(stars: Int) {
  <span class="margin" class.better={stars > 0} class.worse={stars < 0}>
    if stars != 0 {
      <Icon name={if stars > 0 { icons.arrow_big_up } else { icons.arrow_big_down }}/>
    }
    {label(stars)}
  </span>
}
