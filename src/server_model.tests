// Compares the whole server with one plain model for each overlay, through resets and crashes.
import random
import server/scenarios { Reply, kill, power_loss, start }
import ./against_model { club, model_of, seeded }
import ./helpers { Base, create_dataset, sign_up, stored_in }
import ./main { with_server }
import ./model { Model, Request, Row }

// `model` holds what `base` should.
data Modeled { base: Base, model: Model }

fn Modeled.send(self, request: Request) -> Reply {
  (record, body) = ("{request.type_name}/{request.id}", model.json_of(request.cells))
  match request.action {
    :add => @base.call("POST", request.type_name, body)
    :update => @base.call("PATCH", record, body)
    :delete => @base.call("DELETE", record)
    :delete_with_descendants => @base.call("DELETE", "{record}?cascade=true")
    :reset => @base.reset(record)
  }
}

fn Modeled.expect_list(self, target: Str, rows: [Row]) {
  items = rows.map(row => row.json()).join(",")
  expect @base.get(target).body == "\{\"items\":[{items}],\"total\":{rows.size}}"
}

// The queries are drawn afresh from the path and the seed, so the same one is often asked of
// several overlays, and before and after a change.
fn Modeled.expect_same(self, seed: Int) {
  for path, rows in @model.lists() {
    @expect_list(path, rows)
    var rng = random.new(seed + path.size)
    query = @model.draw_query(edit rng, rows.first() else continue)
    @expect_list("{path}?{query.source()}", query.answer(rows))
  }
}

// Sends a few drawn requests.
fn Modeled.change(edit self, seed: Int) {
  var rng = random.new(seed)
  for _ in 0..8 {
    action = model.draw_action(edit rng)
    request = @model.draw_request(edit rng, action)
    (faults, status) = (@model.apply(request), @send(request).status())
    expect if faults.is_empty() { status is 200 | 201 | 204 } else { faults.has(status) }
  }
}

// The first two overlays are Ann's, and the third is Bo's.
type Which = Int where 0 <= it <= 2
type Event = change(Which, u8) | reset(Which) | replace(Which) | crash | power_cut
type Events = List<Event> where it.size <= 8

fn play(events: [Event]) {
  (ann, bo) = (sign_up("ann"), sign_up("bo"))
  (path, generated) = (create_dataset(bo, club), model_of(seeded(club, 0)))
  dataset = Base { client: bo, path, dataset: path }
  var overlays =
    [copy ann, ann, bo].map(owner => Modeled { base: dataset.new_overlay(owner), model: generated })

  for event in events {
    match event {
      :change(which, seed) => overlays[which].change(seed)
      :reset(which) => {
        overlays[which].base.reset_all()
        overlays[which].model = generated
      }
      :replace(which) => {
        gone = overlays[which].base
        expect gone.client.delete(gone.path).status() == 204
        overlays[which] = Modeled { base: dataset.new_overlay(gone.client), model: generated }
      }
      :crash | :power_cut => {
        if event is :crash { kill() } else { power_loss() }
        start([])
      }
    }

    for overlay in overlays { overlay.expect_same(events.size) }

    // The quotas count these rows.
    expect stored_in("changes").size == overlays.sum(it => it.model.changes_counted())
  }

  Modeled { base: dataset, model: generated }.expect_same(events.size)
}

test "each overlay agrees with its own model" (events: Events) with scenarios {
  set_time_limit(5m)
  with_server(() => play(events))
}

test "a reset undoes every kind of change for good, and spares the other overlays" with scenarios {
  var events = List<Event>()
  for seed in 0..12 { events.push(:change(seed % 3, u8(seed))) }
  events.append([:reset(0), :power_cut, :change(0, 0), :replace(1), :crash, :reset(2)])
  with_server(() => play(events))
}
