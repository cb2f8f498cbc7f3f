import icons { Icon }
import ./rosettes { Rosette }

// A rosette always has its name beside it, so nobody has to go by its colour.
pub view Badge(rosette: Rosette, children: view()) {
  <span class="rosette {rosette.name}"><Icon name={icons.award}/>children()</span>
}

pub view GivenUp() {
  <p class="given-up">"Gold was given up to watch the master."</p>
}
