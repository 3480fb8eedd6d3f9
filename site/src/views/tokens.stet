// The items on the mat, and faint ones where the page suggests that they go.
import icons { Icon }
import ../rules/grid { Cell }
import ../rules/items { Item, Kind }
import ../rules/outline { center_of }
import ../workshop
import ./advice
import ./ballast_wording { mat_label }
import ./wording { item_text }

pub view KindIcon(kind: Kind) {
  match kind {
    :battery => <Icon name={icons.battery_full} width="16" height="16"/>
    :receiver => <Icon name={icons.radio} width="16" height="16"/>
    :servo => <Icon name={icons.settings} width="16" height="16"/>
    :motor => <Icon name={icons.fan} width="16" height="16"/>
    :fin => <Icon name={icons.triangle_right} width="16" height="16"/>
    :ballast => <Icon name={icons.weight} width="16" height="16"/>
  }
}

pub view Tokens(placed: List<Item>) {
  for i, item in placed key i {
    <g class="token">
      <title>{item_text(item)}</title><Token kind={item.kind} cell={item.cell}/>
    </g>
  }
}

pub view Ghosts() {
  if advice.new_ballast is some(weights) {
    for i, item in weights key i {
      <Ghost kind={:ballast} cell={item.cell} label={mat_label(item, workshop.glider.coin)}/>
    }
  }
  if advice.battery_move is some(move) {
    <Ghost kind={:battery} cell={move.to} label="Battery here"/>
  }
}

view Ghost(kind: Kind, cell: Cell, label: Str) {
  at = center_of(cell)

  // The two suggestions can share a cell, so their labels go on opposite sides.
  is_left = kind == :battery or cell.column < 0

  <g class="suggested">
    <Token kind={kind} cell={cell}/>
    <text class.left={is_left} x={at.x + (if is_left { -2.4 } else { 2.4 })} y={at.y + 0.5}>
      {label}
    </text>
  </g>
}

// The token is drawn at the size of its icon, and then scaled down to three cells.
view Token(kind: Kind, cell: Cell) {
  at = center_of(cell)

  <g class="face kind-{kind.name}" transform="translate({at.x} {at.y}) scale(0.125)">
    <rect x="-12" y="-12" width="24" height="24" rx="6"/>
    <g transform="translate(-8 -8)"><KindIcon kind={kind}/></g>
  </g>
}
