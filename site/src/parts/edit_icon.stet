// The picture that stands for each sort of change.
import icons { Icon }
import ../rules/cover { Edit }

pub view EditIcon(what: Edit) {
  <span class="edit-icon">
    match what {
      :move(_) => <Icon name={icons.truck}/>
      :add(_, _) => <Icon name={icons.plus}/>
      :revalue(_, _) => <Icon name={icons.tag}/>
      :remove(_) => <Icon name={icons.minus}/>
      :set_deductible(_) => <Icon name={icons.shield}/>
      :rename(_) => <Icon name={icons.user}/>
      :rerate(_) => <Icon name={icons.percent}/>
      :cancel => <Icon name={icons.ban}/>
      :reinstate => <Icon name={icons.rotate_ccw}/>
    }
  </span>
}
