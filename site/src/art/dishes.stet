// The charts for food. A sandwich's outline shows whether it's a triangle or has its crusts on, and
// every pudding comes on a stand.
import ../rules/food { Food, Pudding, Sandwich }
import ./stitches { Floss, Stitch, charted }

pub const dish_width = 12
pub const dish_height = 10

const stand = """
  tttttttttttt
  ....tttt....
  """

pub fn dish(served: Food) -> List<Stitch> {
  match served {
    :sandwich(sandwich) => charted(sandwich_chart(sandwich))
    :pudding(pudding) => charted("{pudding_chart(pudding)}\n{stand}")
  }
}

// The color of the thread that a food pulls behind it.
pub table thread_of(served: Food) -> Floss {
  :sandwich(:strawberry) => :red
  :sandwich(:plum)       => :purple
  :sandwich(:egg)        => :yellow
  :sandwich(:sardine)    => :blue
  :sandwich(:cress)      => :green
  :sandwich(:cheese)     => :orange
  :pudding(_)            => :pink
}

fn sandwich_chart(sandwich: Sandwich) -> Str {
  match sandwich {
    :strawberry => """
      .....rr.....
      ....rwwr....
      ....rwwr....
      ...rwwwwr...
      ...rwrrwr...
      ..rwwrrwwr..
      ..rwrrrrwr..
      .rwwrrrrwwr.
      .rwwwwwwwwr.
      rrrrrrrrrrrr
      """
    :plum => """
      .nnnnnnnnnn.
      nccccccccccn
      nccuuuuuuccn
      .ncuupuuucn.
      .ncuuuuuucn.
      .ncuuuupucn.
      .ncupuuuucn.
      .nccuuucucn.
      .nccccccccn.
      .nnnnnnnnnn.
      """
    :egg => """
      .....yy.....
      ....ywwy....
      ....ywwy....
      ...ywwwwy...
      ...ywyywy...
      ..ywyooywy..
      ..ywyooywy..
      .ywwwyywwwy.
      .ywwwwwwwwy.
      yyyyyyyyyyyy
      """
    :sardine => """
      .nnnnnnnnnn.
      nccccccccccn
      nccccccccccn
      .ncbbbbccbn.
      .nbwbbbbbbn.
      .nbbbbbbbbn.
      .ncssssccbn.
      .nccccccccn.
      .nccccccccn.
      .nnnnnnnnnn.
      """
    :cress => """
      .....gg.....
      ....gwwg....
      ....gwwg....
      ...gwwwwg...
      ...gwgwwg...
      ..gwwwgwwg..
      ..gwgwwgwg..
      .gwgwgwwgwg.
      .gwwwwwwwwg.
      gggggggggggg
      """
    :cheese => """
      .nnnnnnnnnn.
      nccccccccccn
      nccooooooccn
      .ncoyoooocn.
      .ncooooyocn.
      .ncoooooocn.
      .ncooyooocn.
      .ncoooooocn.
      .nccccccccn.
      .nnnnnnnnnn.
      """
  }
}

fn pudding_chart(pudding: Pudding) -> Str {
  match pudding {
    :blancmange => """
      .....rr.....
      ...wwwwww...
      ..pppppppp..
      .pppppppppp.
      .ppwppwpppp.
      .ppwppwpppp.
      .ppwppwpppp.
      .pppppppppp.
      """
    :roly_poly => """
      ....aaaa....
      ..aaccccaa..
      .accrrrrcca.
      .acrccccrca.
      .acrcrrcrca.
      .acrcrccrca.
      ..accrrrca..
      ...aaaaaa...
      """
    :pie => """
      ......vv....
      .....g......
      ...aaggaa...
      ..aacaacaa..
      .aacaaaacaa.
      nnnnnnnnnnnn
      .nanannanan.
      ..nnnnnnnn..
      """
    :tart => """
      ............
      .....ww.....
      ...rrwwrr...
      .rrrprrrrrr.
      nrrrrrrrprrn
      nnnnnnnnnnnn
      .nanannanan.
      ..nnnnnnnn..
      """
    :cake => """
      .....ww.....
      .....nn.....
      ....nnnn....
      ....kkkk....
      ...nnnnnn...
      ..wwwwwwww..
      ..nnnnnnnn..
      .kkkkkkkkkk.
      """
    :sponge => """
      .....rr.....
      .....ww.....
      ....yyyy....
      ....yyyy....
      ...rrrrrr...
      ..wwwwwwww..
      ..yyyyyyyy..
      .yyyyyyyyyy.
      """
  }
}

expect Sandwich.all.all(sandwich => stitches.width_of(dish(:sandwich(sandwich))) == dish_width)
expect Pudding.all.all(pudding => dish(:pudding(pudding)).last()?.y == dish_height - 1)

test "no two foods at a lunch pull the same color of thread" {
  threads =
    Sandwich.all.map(sandwich => thread_of(:sandwich(sandwich))) + [thread_of(:pudding(:pie))]
  expect Set.of(threads).size == 7
}
