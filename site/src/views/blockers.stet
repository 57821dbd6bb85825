// The material that blocks a window, and what each piece lacks.
import ../rules/clearance { Request }
import ../rules/clips { Layer }
import ../rules/spans { Span }
import ../wording
import ./kind_icon { KindIcon }

pub view Blockers(layers: [Layer], request: Request, window: Span) {
  <ul class="blockers">
    for layer in layers {
      <li>
        <KindIcon layer={layer}/>
        <span>
          <b>{layer.title}</b>
          " ({layer.kind.label.lower_ascii()}). {wording.blocking(layer, request, window)}"
        </span>
      </li>
    }
  </ul>
}
