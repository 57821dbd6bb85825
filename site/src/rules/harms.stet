// What would get a broadcaster into trouble, said without reference to how clearance is defined.
// Each subject's promises are in a part of their own.
import time { Date }
import ./clearance { Request }
import ./clips { Clip, Layer, Sound }
import ./cuts { Cut }
import ./dates { Dates }
import ./drafts { Draft }
import ./register { Register }
import ./rights { Agreement, Showing }
import ./search { Search }
import ./shortlist { Finding }
import ./spans { Span }
import ./verdicts

part harms/offered_stretches
part harms/near_misses
part harms/recorded_agreements
part harms/short_years
part harms/sheet
part harms/spare_seconds
part proofs/harms
