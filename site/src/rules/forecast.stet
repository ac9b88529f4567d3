// The disasters to come, for the row of pages.
import ./comic { Setup }
import ./rescue { Stumble }
import ./story { Scene, is_stumble_of, page_count }

// Lists this page's disaster and the later ones, as they'll be if he's saved every time.
pub fn forecast(setup: Setup) -> List<(Scene, Stumble)> {
  claim result.size == page_count - setup.scene.page + 1
  claim every i, (scene, stumble) in result {
    is_ahead(scene, setup.scene, i) and is_stumble_of(stumble, scene, setup.spent.size + i)
  }

  var coming = List<(Scene, Stumble)>(), next: Scene? = setup.scene
  while next is some(scene) {
    invariant match next {
      some(ahead) => is_ahead(ahead, setup.scene, coming.size)
      none => coming.size == page_count - setup.scene.page + 1
    }

    coming.push((scene, scene.stumble(setup.spent.size + coming.size)))
    next = scene.next(true)
  }

  coming
}

spec fn is_ahead(scene: Scene, current: Scene, pages: Int) -> Bool {
  if pages == 0 {
    scene == current
  } else {
    scene.page == current.page + pages and not scene.is_after_net
  }
}
