// The maps, as stops along a railway diagram.
import ../atlas
import ../navigation
import ../outing { Place }
import ../progress
import ./stars { Stars }

pub view MainLine() {
  <nav aria-label="Maps">
    for index, chapter in atlas.chapters key index {
      <MapLink number={index + 1} title={chapter.title}/>
    }
  </nav>
}

view MapLink(number: Int, title: Str) {
  place = Place.chapter(number)
  stars = progress.stars(number)
  is_finished = progress.is_finished(number)

  <a
    href={place.address()}
    class.finished={is_finished}
    aria-current={if navigation.open_place == place { "page" }}
    aria-label="Map {number}, {title}{standing(stars, is_finished)}"
    data-tip={title}
  >
    <span class="dot">"{number}"</span>
    <Stars count={stars}/>
  </a>
}

fn standing(stars: Int, is_finished: Bool) -> Text {
  if stars > 0 { ", {stars} of 3 stars" } else if is_finished { ", finished with help" } else { "" }
}
