// The row of cards under the stage, with one for each role. A scene change and a dream each put
// their own words in them.
import ../rules/roles { Role }

pub view RoleCards(children: view(), ...ol) {<ol class="bare role-cards" ...>children()</ol>}

pub view RoleCard(for_role: Role, children: view(), ...li) {
  <li class="role-card" data-feeling={for_role.part.feeling.name} ...>children()</li>
}
