// rebuild --live added this, to reload the page when it's out of date.
(() => {
  const address = location.protocol + "//" + location.host + "WAIT_PATH";

  // A browser puts off a WebSocket for up to a minute after others have failed. So one is only
  // opened once the command has answered. If it's blocked, this asking takes its place.
  async function ask(flag) {
    try {
      const response = await fetch(address + flag);
      const answer = await response.text();
      if (answer === "reload") return location.reload();
      if (answer === "wait") return listen();

      // This script came with the page, and wasn't added to this loading of it.
      if (answer === "stop") return;
    } catch {
      // The command is stopped.
    }
    askSoon();
  }

  function askSoon() {
    setTimeout(() => ask(""), 500);
  }

  // A WebSocket isn't one of the six connections that all the tabs share.
  function listen() {
    const socket = new WebSocket(address.replace("http", "ws"));
    const endWith = (next) => () => {
      socket.onmessage = socket.onerror = socket.onclose = null;
      next();
    };
    socket.onmessage = endWith(() => location.reload());

    // A failure may give an error, a close or both.
    socket.onerror = socket.onclose = endWith(askSoon);
  }

  ask("&first");
})();
