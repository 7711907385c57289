// A veil lies over the whole hillside, with a hawk's view or the ending in its middle.

pub view Veil(children: view(), ...div) {<div class="veil" ...>children()</div>}
