// One clip, opened to be trimmed.
import ../desk
import ../rules/clips { Clip }
import ../rules/cuts
import ../trims { Trim }
import ./cut_panel { CutPanel }
import ./lead { Purpose, ScreenTitle }
import ./monitor { Monitor }
import ./permissions { Permissions }
import ./timeline { Timeline }

// `linked` is the trim in the address, which has none until the suggested one is changed.
pub view ClipPage(clip: Clip, linked: Trim?) {
  // It's a var so that the handles stay put when the search changes.
  var suggested = trims.of_cut(cuts.suggest(clip, desk.request))
  live in_address = linked else @suggested
  var trim = @in_address
  var time = F64(@trim.range.low)

  task write_address {
    restart on @trim

    if @trim != @in_address { desk.rename_page(trims.write_page(clip, @trim)) }
  }

  // The browser's history can go straight from one cut of a clip to another.
  task follow_address {
    restart on @in_address

    @trim = @in_address
  }

  request = desk.request else return

  <header class="lead">
    <ScreenTitle>
      "{clip.title} "<small>"{clip.place} · {clip.year}"</small>
    </ScreenTitle>
    <Purpose request={request}/>
  </header>
  <div class="suite">
    <Monitor clip={clip} request={request} trim={@trim} time={edit @time}/>
    <CutPanel clip={clip} request={request} trim={edit @trim}/>
    <Timeline clip={clip} request={request} time={@time} trim={edit @trim}/>
  </div>
  <Permissions clip={clip} request={request} trim={@trim}/>
}
