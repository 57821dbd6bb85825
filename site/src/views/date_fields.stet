// Takes a first and a last day, for the search or for an agreement.
import time { Date }
import ../rules/dates { Dates }

pub view DateFields(dates: Dates, suffix: Str = "", on.choose: Dates) {
  <div class="dates">
    <DateField
      label="First day"
      suffix={suffix}
      date={dates.first}
      on.choose={on.choose(Dates { ..dates, first: value })}
    />
    <DateField
      label="Last day"
      suffix={suffix}
      date={dates.last}
      on.choose={on.choose(Dates { ..dates, last: value })}
    />
  </div>
}

// The field is read as text, so that a half-erased date counts as blank, and not as the old one.
view DateField(label: Str, suffix: Str, date: Date?, on.choose: Date?) {
  <label>
    {label}
    <input
      type="date"
      max="9999-12-31"
      aria-label="{label}{suffix}"
      value={date?.text() else ""}
      on.input={on.choose(Date.parse(value))}
    />
  </label>
}
