// Her spans, drawn as a range of peaks.
import ./climb { Direction }
import ./outing { Outing }
import ./round { kinds_for }
import ./trio { Kind, longest, shortest }

// A dash means that she didn't get as far as trying it.
pub fn span_text(outing: Outing, kind: Kind, direction: Direction) -> Text {
  if outing.span(kind, direction) is some(span) { return "{span}" }
  if outing.has_tried(direction) { "<{shortest}" } else { "–" }
}

pub view Spans(outing: Outing) {
  <div class="spans">
    for direction in Direction.all {
      <figure class="range" id="spans-{direction.name}">
        <dl>
          for kind in kinds_for(direction) {
            <div class="kind-{kind.name}">
              <dt>{kind.label}</dt>
              <dd>
                <strong>{span_text(outing, kind, direction)}</strong>
                <Peak span={outing.span(kind, direction) else 0}/>
              </dd>
            </div>
          }
        </dl>
        <figcaption class="eyebrow">{direction.label}</figcaption>
      </figure>
    }
  </div>
}

view Peak(span: Int) {
  <svg
    class="peak"
    aria-hidden="true"
    viewBox="0 0 100 100"
    preserveAspectRatio="none"
    style.height="{F64(span) * 10.0 / F64(longest)}rem"
  >
    <path class="slope" d="M 0 100 L 22 52 L 29 56 L 50 0 L 71 46 L 77 42 L 100 100 Z"/>
    <path class="snow" d="M 50 0 L 62 26 L 55 22 L 49 31 L 45 23 L 39 29 Z"/>
    <path class="shade" d="M 50 0 L 71 46 L 77 42 L 100 100 H 60 L 47 62 L 54 40 Z"/>
  </svg>
}
