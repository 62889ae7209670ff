// All that a circle keeps: the original story, and the what-ifs that they've asked of it.
import json { Json }
import ./change { Change }
import ./saga { Saga }
import ./what_if { WhatIf }

pub data Notebook {
  saga: Saga,
  what_ifs: List<WhatIf> = [],
  last_id: Int = 0,  // Ids aren't used again, since an answer may still name a deleted scene.
}

pub Notebook is Json

pub fn Notebook.of(saga: Saga) -> Notebook {
  Notebook { saga, last_id: saga.scenes.map(scene => scene.id).max() else 0 }
}

pub fn Notebook.what_if(self, id: Int) -> WhatIf? { @what_ifs.first_where(it => it.id == id) }

pub fn Notebook.begin(edit self, change: Change) {
  @last_id += 1
  @what_ifs.push(WhatIf { id: @last_id, change })
}

pub fn Notebook.update(edit self, updated: WhatIf) {
  at = @what_ifs.find_where(it => it.id == updated.id) else return
  @what_ifs[at] = updated
}
