// The first screen.
import ./layout { Shell }

view HomeScreen() at "/" in Shell { <p class="empty">"There are no notices yet."</p> }
