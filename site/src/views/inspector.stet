// The fields and buttons for the part that's selected on the drawing.
import icons { Icon }
import unicode
import widgets/toasts
import ../commands
import ../desk
import ../rules/editing
import ../rules/job { is_same_name }
import ../rules/loading { Rack }
import ../rules/parts { Door, Part, Shape, Stairs }
import ./number_field { NumberField }

pub view Inspector(part: Part) {
  <section class="inspector" aria-label="Selected item">
    <h2>{part.title()}</h2>
    match part.shape {
      :wall(length) => <p class="muted">"{length} mm long. Drag an end to stretch it."</p>
      :door(door) => <DoorFields door={door} on.set={reshape(part.id, :door(value))}/>
      :stairs(stairs) => <StairsFields stairs={stairs} on.set={reshape(part.id, :stairs(value))}/>
      :rack(rack) => <RackFields rack={rack} on.set={reshape(part.id, :rack(value))}/>
      :opening(number) => {
        <label>
          "Number" <input value={number} on.change={renumber(part.id, unicode.trim(value))}/>
        </label>
      }
      :room(name) => {
        <label>
          "Room name"
          <input
            value={name}
            on.change={if not value.is_blank() { reshape(part.id, :room(value)) }}
          />
        </label>
      }
    }
    <div class="buttons">
      if part.shape is not :wall(_) | :room(_) {
        <button on.click={commands.run(:turn)}><Icon name={icons.rotate_cw}/>"Turn"</button>
      }
      <button on.click={commands.run(:remove)}><Icon name={icons.trash}/>"Remove"</button>
    </div>
  </section>
}

fn reshape(id: Int, shape: Shape) {
  desk.change(job => editing.reshape_part(edit job, id, shape))
}

fn renumber(id: Int, number: Str) {
  if number.is_empty() {
    return toasts.show("An opening needs a number.", kind: :error)
  }

  others = desk.latest_job.parts.filter(part => part.id != id)
  match others.first_where(part => is_same_name(part.number() else "", number)) {
    some(other) => toasts.show("{other.title()} is already on the drawing.", kind: :error)
    none => reshape(id, :opening(number))
  }
}

view DoorFields(door: Door, on.set: Door) {
  <NumberField
    label="Clear width, mm"
    value={door.width}
    on.change={on.set(Door { ..door, width: value })}
  />
  <NumberField
    label="Clear height, mm"
    value={door.height}
    on.change={on.set(Door { ..door, height: value })}
  />
}

view StairsFields(stairs: Stairs, on.set: Stairs) {
  <NumberField
    label="Clear width, mm"
    value={stairs.width}
    on.change={on.set(Stairs { ..stairs, width: value })}
  />
  <NumberField
    label="Length, mm"
    value={stairs.length}
    on.change={on.set(Stairs { ..stairs, length: value })}
  />
  <NumberField
    label="Headroom, mm"
    value={stairs.headroom}
    on.change={on.set(Stairs { ..stairs, headroom: value })}
  />
}

view RackFields(rack: Rack, on.set: Rack) {
  <NumberField
    label="Length, mm"
    value={rack.length}
    on.change={on.set(Rack { ..rack, length: value })}
  />
  <NumberField
    label="Most panes"
    value={rack.slots}
    on.change={on.set(Rack { ..rack, slots: value })}
  />
  <NumberField
    label="Safe load, kg"
    value={rack.safe_load_kg}
    on.change={on.set(Rack { ..rack, safe_load_kg: value })}
  />
}
