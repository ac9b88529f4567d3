// The colored signs for the three forces, and the row of them that sums up a prop.
import icons { Icon }
import ../rules/props { Edition, Force, Prop }

pub view ForceIcon(force: Force) {
  <span class="force {force.name}" aria-hidden="true">
    match force {
      :push => <Icon name={icons.hand}/>
      :fright => <Icon name={icons.zap}/>
      :bounce => <Icon name={icons.redo}/>
    }
  </span>
}

pub view ForceName(force: Force) {
  <span class="force-name {force.name}"><ForceIcon force={force}/>{force.name}</span>
}

// Shows what sets a prop off, and then what it gives.
pub view Recipe(prop: Prop, edition: Edition) {
  <span class="recipe" aria-hidden="true">
    <span class="causes">
      for force in prop.causes(edition) { <ForceIcon force={force}/> }
    </span>
    <span class="arrow">"▸"</span>
    <ForceIcon force={prop.gives}/>
  </span>
}
