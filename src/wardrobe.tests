// These tests look at the heads and clothes, by themselves and in the finished SVG.
import ./samples { person }
import ./scene { Scene }
import ./spots { Bounds }
import ./viewer { Viewer }

fn Viewer.shapes(self, group: Int) -> List<Text> {
  @inside(group, "path").map(path => "{@elements[path].attribute("d")}")
}

fn is_among(block: Html, shapes: [Text]) -> Bool {
  Viewer("<g>{block.xml()}</g>").shapes(0).all(shape => shapes.has(shape))
}

test "the seed chooses the styles, and the family chooses who wears a dress" {
  ann = Person { ..person("Ann", 1950, [(7, 1250)]), wears_dress: true }
  people = [ann, person("Kit", 2010, [(7, 1190)])]
  var first_heads = Set<List<Text>>()
  for seed in 0..6 {
    scene = Scene(people, seed)
    view = scene.view
    first_heads.add(view.shapes(scene.child(0).head))
    for place, child in people {
      shapes = view.shapes(scene.child(place).whole)
      hairs = Hair.all.filter(hair => is_among(head(hair), shapes))
      outfits = Outfit.all.filter(outfit => is_among(clothes(outfit), shapes))
      expect hairs.map(hair => hair is :bob | :braid | :ponytail | :bun) == [child.wears_dress]
      expect outfits.map(outfit => outfit is :spotted_dress | :pinafore | :pleated_dress)
        == [child.wears_dress]
      expect view.shapes(scene.leader(place).head) == view.shapes(scene.child(place).head)
    }
  }

  expect first_heads.size > 1
}

test "no hairstyle stands above the top of the head" {
  view = Viewer("<g>{head(each(Hair.all)).xml()}</g>")
  expect Bounds.around(view.silhouette(0, 0)).top == 0.0
}
