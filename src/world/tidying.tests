import ../testing { sofa, surface_id_at }

test "tidying takes other people's things to the storage nearest the door, and they aren't told" {
  var world = World.new(1)
  tray = Cell { x: 10, y: 15 }
  for cell in [Cell { x: 13, y: 17 }, tray] {
    world.house.add_surface(Surface { kind: :tray, cell })
  }

  _ = world.perform(:ada, [:clear_off(surface_id_at(world.house, sofa)), :put_away])
  expect world.cell_of(:dots_glasses) == tray
  expect world.belief(:dot, :dots_glasses) == sofa
}
