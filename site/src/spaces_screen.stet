// The manager's register of parking spaces.
import ../../src/spaces
import ./layout { Shell }

view SpacesScreen() at "/spaces" in Shell {
  live listed = await Server.spaces.list()

  <h1>"Spaces"</h1>
  <ul class="list">
    for space in @listed { <li>{space.details.label}</li> }
  </ul>
}
