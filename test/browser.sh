# The scripts that need a real browser source this, and are skipped if there isn't one.
if ! command -v chromium > /dev/null; then
  echo "chromium isn't installed" > "$SKIP_FILE"
  exit 0
fi

# The browser only opens our own files, and its sandbox doesn't start in a container.
browse() {
  timeout 120 chromium --headless --no-sandbox --disable-gpu --disable-background-networking \
    --user-data-dir="$PWD/profile" "$@" > browser.log 2>&1
}
