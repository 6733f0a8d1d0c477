# Restore deleted items in Acme Mail

Deleted a message by mistake? It's usually easy to get back.

1. Sign in to Acme Mail with your work account.
2. Open the **Folders** menu, and choose **Trash**.
3. Select the items that you want back, and click **Restore**.

If Acme Mail shows an error, [contact support](https://example.com/support).

Items stay in the trash for 30 days, and are then removed for good.

Guests can restore items that someone else has shared with them.
