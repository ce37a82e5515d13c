// Keeps track of the ads that a run has chosen to read, and of what's left of --max-details.
import ./ads { Ad }
import ./collections { positions_where }
import ./known { Known }

// It names ads by their positions in the survey.
pub type Selection {
  pub readonly max_details: Size?,
  pub readonly settled: Set<Size>,            // the ads that need no request
  pub readonly lost: Set<Size>,               // the delisted ones that have no description
  pub readonly chosen: Set<Size> = Set(),     // in the order that they were chosen
  pub readonly withdrawn: Set<Size> = Set(),  // the chosen ones that proved to have no description
  pub readonly spent: Size = 0,
}
  claim if @max_details is some(limit) { @spent <= limit }

pub fn Selection.new(all: [Ad], known: Known, max_details: Size?) -> Selection {
  claim result.max_details == max_details and result.chosen.is_empty() and result.spent == 0
  claim result.agrees_with(all, known)

  Selection {
    max_details,
    settled: positions_where(all, ad => known.settled.has(ad.key)),
    lost: positions_where(all, ad => known.is_lost(ad)),
  }
}

// True if the ads that cost nothing are just those that aren't to be asked for.
pub spec fn Selection.agrees_with(self, all: [Ad], known: Known) -> Bool {
  every at, ad in all { @settled.has(at) == known.settled.has(ad.key) }
}

// Returns how much of --max-details it takes to read these ads.
pub fn Selection.cost(self, positions: [Size]) -> Size {
  positions.count(ad => not @settled.has(ad))
}

// Returns what's left of --max-details, or none if there's no limit.
pub fn Selection.room(self) -> Size? { Size(try @max_details - @spent) }

pub spec fn Selection.can_afford(self, positions: [Size]) -> Bool {
  not (@max_details is some(limit) and @spent + @cost(positions) > limit)
}

// Returns these ads in order, apart from those that there's no room to ask for.
pub fn Selection.affordable(self, wanted: [Size]) -> List<Size> {
  claim @can_afford(result)
  claim every ad in result { wanted.has(ad) }

  room = @room() else return copy wanted
  var kept = List<Size>(), cost = 0
  for ad in wanted {
    price = Int(not @settled.has(ad))
    if cost + price > room { continue }

    kept.push(ad)
    cost += price
  }

  kept
}

pub fn Selection.add(edit self, positions: [Size]) {
  proved require @can_afford(positions)

  claim @spent == old @spent + (old self).cost(positions)

  @spent += @cost(positions)
  @chosen.extend(positions)
}

pub fn Selection.note_withdrawn(edit self, positions: [Size]) { @withdrawn.extend(positions) }
