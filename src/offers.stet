// Decides what a host should install.
import ./catalog { Catalog }
import ./patch { Name }

pub data Offer { name: Name }

// Returns what to offer a host that has the `installed` patches.
pub fn choose(catalog: Catalog, installed: Set<Name>) -> List<Offer> {
  catalog.patches
    .filter(patch => patch.status is :approved and not installed.has(patch.name))
    .map(patch => Offer { name: patch.name })
}
