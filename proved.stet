// What's proved here, and not asked of a user's release. Users can't import this file.

// In a module that users import, this line would stop their release. It would demand proofs of our
// guards there, without the claims that those proofs need.
must only panic explicitly

import ./nesting
