# Restore deleted items in Jotter

A missing note may be in the trash.

1. Sign in to Jotter with your work account.
2. Open the **Notebooks** menu, and choose **Trash**.
3. Select the items that you want back, and click **Restore**.

If Jotter shows an error, [contact support](https://example.com/support).

Items stay in the trash for 30 days, and are then removed for good.

Guests can't restore items that someone else has shared with them.
