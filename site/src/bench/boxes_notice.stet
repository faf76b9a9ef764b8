// Tells a reader where their page's boxes lie, since that decides which overlaps count.
import ../model/boxes { Scene }

pub view BoxesNotice(scene: Scene) {
  if notice_for(scene) is some(notice) { <small class="muted">{notice}</small> }
}

// The whole shop needs none, since its picture is the page that the essay describes.
fn notice_for(scene: Scene) -> Text? {
  match scene {
    :whole_shop => none
    :part_of_shop => "These names are all the shop's, so the boxes take the shop's spots, and only overlaps there count. Rename one to make them all overlap."
    :plain =>
      "Your CSS doesn’t say where its boxes lie, so here they’re plain, and all overlap each other."
  }
}
