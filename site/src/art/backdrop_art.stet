import ../rules/script { Backdrop }
import ./juno_backdrops { Circus, Classroom, Sawdust, Space }
import ./nell_backdrops { Bridge, Flood, Office, Pencils }
import ./otto_backdrops { Cake, Seabed, Snow, Station }

pub view BackdropArt(backdrop: Backdrop) {
  match backdrop {
    :office => <Office/>
    :flood => <Flood/>
    :pencils => <Pencils/>
    :bridge => <Bridge/>
    :station => <Station/>
    :seabed => <Seabed/>
    :snow => <Snow/>
    :cake => <Cake/>
    :classroom => <Classroom/>
    :circus => <Circus/>
    :sawdust => <Sawdust/>
    :space => <Space/>
  }
}
