// What site/src/going_back.stet needs from the server.
import server/backend { User }

// This does nothing. It's only here for the page to call.
export mutation forget_screens(_: User) { run in background }
