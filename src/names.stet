// Which names may be given to a person, an edition, a package or a version.
