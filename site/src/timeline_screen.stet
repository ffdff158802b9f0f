// The first screen.
import ./layout { Shell }

view TimelineScreen() at "/" in Shell {
  <p class="empty"><a href="/editions">"Begin with the editions."</a></p>
}
