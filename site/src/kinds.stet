// The list of the kinds of mark, which counts each and can draw an example of it.
import icons { Icon }
import ./hand
import ./marks/attachment { Kind }
import ./wardrobe
import ./words { how_to_make, title }

pub view Kinds() {
  <section class="kinds" aria-labelledby="kinds-heading">
    <h2 id="kinds-heading">"Tap one to see how"</h2>
    for kind in Kind.all {
      count = wardrobe.outfit.count(kind)
      <button class="plain kind kind-{kind.name}" on.click={hand.demonstrate(kind)}>
        <KindIcon kind={kind}/>
        <strong>{title(kind)}</strong>
        <span class="count" class.none={count == 0}>"{count}"</span>
        <small>{how_to_make(kind)}</small>
      </button>
    }
  </section>
}

view KindIcon(kind: Kind) {
  <span class="kind-icon">
    match kind {
      :skin => <Icon name={icons.shell}/>
      :dangle => <Icon name={icons.bell}/>
      :cord => <Icon name={icons.spline}/>
      :bird => <Icon name={icons.bird}/>
      :scenery => <Icon name={icons.star}/>
    }
  </span>
}
