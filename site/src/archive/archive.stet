import ../rules/clips { Clip }
import ./harbors
import ./landscapes

pub const all: List<Clip> = harbors.all + landscapes.all

pub fn find(id: Str) -> Clip? { all.first_where(clip => clip.id == id) }
