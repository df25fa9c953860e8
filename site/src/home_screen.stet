// The first screen.
import ./layout { Shell }

view HomeScreen() at "/" in Shell { <h1>"Second Source"</h1> }
