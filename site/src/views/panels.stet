// The panels that every page has, whether or not it has been drawn yet.
import ../art/layout { spot_x, tent_width }
import ../art/shots { Shot }
import ../rules/story { Scene }
import ../script { lines }
import ./picture { Picture }

pub view WidePicture(shot: Shot, label: Str) {
  <Picture subject={:shot(shot)} width={1680} height={896} label={label}/>
}

// The children are laid over the picture.
pub view EarlierPanel(scene: Scene, shot: Shot, label: Str, children: view()) {
  <figure class="panel earlier" class.mirrored={shot.is_ringmaster_left}>
    <figcaption class="caption">{lines(scene).caption}</figcaption>
    <div class="scene">
      <p class="speech ringmaster"><b>"Ringmaster: "</b>{lines(scene).ringmaster}</p>
      <p class="speech clown" style.--clown-at="{spot_x(scene.starts_at) / tent_width * 100.0}%">
        <b>"Mr. Watts: "</b>{lines(scene).clown}
      </p>
      <div class="picture">
        <WidePicture shot={shot} label={label}/>
        children()
      </div>
    </div>
  </figure>
}
